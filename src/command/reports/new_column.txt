daily.txt: settled, 1 format fits
  2 timestamps
  fits %b %d %Y (month, day, year): 13 Apr 2019 00:00:00 to 14 Apr 2019 00:00:00
  ruled out by line 1: Apr 13, 2019 12
    %d %b %Y: doesn't match
    %Y %b %d: doesn't match
    %d %b %y: doesn't match
    %b %d %y: leaves "19" unread
    %y %b %d: doesn't match
    460 formats of other shapes (--all lists them)

gps.csv: settled, 1 format fits
  3 timestamps
  fits %d/%m/%Y %H:%M:%S%z (day, month, year): 13 Apr 2019 12:00:00.5 -03:30 to 14 Apr 2019 03:30:02 +12:00
  ruled out by line 1: 13/04/2019 12:00:00.500-0330|7
    %m/%d/%Y %H:%M:%S%z: doesn't match
    %Y/%m/%d %H:%M:%S%z: doesn't match
    %d/%m/%y %H:%M:%S%z: doesn't match
    %m/%d/%y %H:%M:%S%z: doesn't match
    %y/%m/%d %H:%M:%S%z: doesn't match
    460 formats of other shapes (--all lists them)

unix.log: settled, 1 format fits
  2 timestamps
  fits %s (seconds since 1970): 4 Mar 2019 12:00:00 to 4 Mar 2019 13:00:00
  ruled out by line 1: 1551700800 7
    465 formats of other shapes (--all lists them)

logs copied to dated: 3 of 3
