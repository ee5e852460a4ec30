door.log: NO FORMAT FITS
  1 timestamp
  tied for closest: %d %b %y (day, month, year), which breaks on 1 line
    line 1: 13 Apr 19: door open
      leaves ":" unread
  tied for closest: %y %b %d (year, month, day), which breaks on 1 line
    line 1: 13 Apr 19: door open
      leaves ":" unread
  ruled out by line 1: 13 Apr 19: door open
    %d %b %Y: leaves ":" unread
    %b %d %Y: doesn't match
    %Y %b %d: leaves ":" unread
    %b %d %y: doesn't match
    460 formats of other shapes (--all lists them)

run.log: settled, 1 format fits
  1 timestamp
  fits %Y%m%d%H%M%S (year, month, day): 13 Apr 2019 01:05:00 to 13 Apr 2019 01:05:00
  ruled out by line 1: 20190413010500 PM
    %d%m%Y%H%M%S: doesn't match
    %m%d%Y%H%M%S: leaves "00" unread
    %d%m%y%H%M%S: doesn't match
    %m%d%y%H%M%S: doesn't match
    %y%m%d%H%M%S: doesn't match
    460 formats of other shapes (--all lists them)

zone.log: settled, 1 format fits
  2 timestamps
  fits %d/%m %H:%M%z (day, month): 31 Dec 23:30:00 -02:00 to 1 Jan 00:30:00
  ruled out by line 1: 31/12 23:30-0200,5
    %m/%d %H:%M%z: doesn't match
    464 formats of other shapes (--all lists them)

