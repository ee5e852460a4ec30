depth.log: settled, 1 format fits
  2 timestamps
  fits %d/%m/%Y %H:%M (day, month, year): 13 Apr 2019 12:00:00 to 13 Apr 2019 13:00:00
  ruled out by line 1: 1: 13/04/2019 12:00: -1200
    %m/%d/%Y %H:%M: doesn't match
    %Y/%m/%d %H:%M: doesn't match
    %d/%m/%y %H:%M: doesn't match
    %m/%d/%y %H:%M: doesn't match
    %y/%m/%d %H:%M: doesn't match
    460 formats of other shapes (--all lists them)

door.log: settled, 1 format fits
  2 timestamps
  fits %b %d %Y %I:%M %p (month, day, year): 13 Apr 2019 13:05:00 to 13 Apr 2019 14:05:00
  ruled out by line 1: Apr 13 2019 1:05 PM: door open
    %d %b %Y %I:%M %p: doesn't match
    %Y %b %d %I:%M %p: doesn't match
    %d %b %y %I:%M %p: doesn't match
    %b %d %y %I:%M %p: doesn't match
    %y %b %d %I:%M %p: doesn't match
    460 formats of other shapes (--all lists them)

hour.log: NO FORMAT FITS
  1 timestamp
  closest: %d/%m/%Y (day, month, year), which breaks on 1 line
    line 1: 13/04/2019 12: 5
      leaves " 12:" unread
  ruled out by line 1: 13/04/2019 12: 5
    %m/%d/%Y: doesn't match
    %Y/%m/%d: leaves "19 12:" unread
    %d/%m/%y: leaves "19 12:" unread
    %m/%d/%y: doesn't match
    %y/%m/%d: leaves "19 12:" unread
    460 formats of other shapes (--all lists them)

reset.log: NO FORMAT FITS
  2 timestamps
  closest: %b %d %H:%M:%S %Y (month, day, year), which breaks on 1 line
    line 2: Jan 1 00:00:00 2000: door shut
      time runs backward, to 1 Jan 2000 00:00:00 from 13 Dec 2019 12:00:00 on line 1
  ruled out by line 1: Dec 13 12:00:00 2019: door open
    465 formats of other shapes (--all lists them)

logs copied to dated: 2 of 4
  not copied: hour.log (no format fits)
  not copied: reset.log (no format fits)
