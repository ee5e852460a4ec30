daily.log: settled, 1 format fits
  2 timestamps
  fits %d/%m/%Y (day, month, year): 13 Apr 2019 00:00:00 to 14 Apr 2019 00:00:00
  ruled out by line 1: 13/04/2019 - 4.5
    %m/%d/%Y: doesn't match
    %Y/%m/%d: leaves "19" unread
    %d/%m/%y: leaves "19" unread
    %m/%d/%y: doesn't match
    %y/%m/%d: leaves "19" unread
    460 formats of other shapes (--all lists them)

healthy.log: settled, 1 format fits
  2 timestamps
  fits %d %b %Y %H:%M (day, month, year): 13 Apr 2019 12:00:00 to 13 Apr 2019 13:00:00
  ruled out by line 1: 1 13 Apr 2019 - 12:00 4.5
    %b %d %Y %H:%M: doesn't match
    %Y %b %d %H:%M: doesn't match
    %d %b %y %H:%M: doesn't match
    %b %d %y %H:%M: doesn't match
    %y %b %d %H:%M: doesn't match
    460 formats of other shapes (--all lists them)

reset.log: NO FORMAT FITS
  2 timestamps
  closest: %d/%m/%Y %H:%M (day, month, year), which breaks on 1 line
    line 2: 13/04/2019 - 11:00,4.1
      time runs backward, to 13 Apr 2019 11:00:00 from 13 Apr 2019 12:00:00 on line 1
  ruled out by line 1: 13/04/2019 - 12:00,4.5
    %m/%d/%Y %H:%M: doesn't match
    %Y/%m/%d %H:%M: doesn't match
    %d/%m/%y %H:%M: doesn't match
    %m/%d/%y %H:%M: doesn't match
    %y/%m/%d %H:%M: doesn't match
    460 formats of other shapes (--all lists them)

