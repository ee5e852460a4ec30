comma.txt: settled, 1 format fits
  1 timestamp
  fits %m/%d/%Y %I:%M:%S %p (month, day, year): 13 Apr 2019 13:05:09.25 to 13 Apr 2019 13:05:09.25
  ruled out by line 1: 04/13/2019 01:05:09,250 PM;5
    %d/%m/%Y %I:%M:%S %p: doesn't match
    %Y/%m/%d %I:%M:%S %p: doesn't match
    %d/%m/%y %I:%M:%S %p: doesn't match
    %m/%d/%y %I:%M:%S %p: doesn't match
    %y/%m/%d %I:%M:%S %p: doesn't match
    460 formats of other shapes (--all lists them)

dots.txt: NO FORMAT FITS
  2 timestamps
  closest: %m/%d/%Y %H:%M (month, day, year), which breaks on 2 lines
    line 1: 04/13/2019 1:05 p. m.;5
      leaves " p. m." unread
    line 2: 04/14/2019 1:05 p.m;6
      leaves " p.m" unread
  ruled out by line 1: 04/13/2019 1:05 p. m.;5
    %d/%m/%Y %H:%M: doesn't match
    %Y/%m/%d %H:%M: doesn't match
    %d/%m/%y %H:%M: doesn't match
    %m/%d/%y %H:%M: doesn't match
    %y/%m/%d %H:%M: doesn't match
    460 formats of other shapes (--all lists them)

plain.txt: settled, 1 format fits
  1 timestamp
  fits %m/%d/%Y %H:%M:%S (month, day, year): 13 Apr 2019 12:00:00 to 13 Apr 2019 12:00:00
  ruled out by line 1: 04/13/2019 12:00:00,900
    %d/%m/%Y %H:%M:%S: doesn't match
    %Y/%m/%d %H:%M:%S: doesn't match
    %d/%m/%y %H:%M:%S: doesn't match
    %m/%d/%y %H:%M:%S: doesn't match
    %y/%m/%d %H:%M:%S: doesn't match
    460 formats of other shapes (--all lists them)

