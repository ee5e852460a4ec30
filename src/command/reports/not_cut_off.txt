ended.csv: NO FORMAT FITS
  3 timestamps
  closest: %d/%m/%Y %H:%M (day, month, year), which breaks on 1 line
    line 3: 13/04/2019
      doesn't match
  ruled out by line 1: 13/04/2019 14:00,4
    %m/%d/%Y %H:%M: doesn't match
    %Y/%m/%d %H:%M: doesn't match
    %d/%m/%y %H:%M: doesn't match
    %m/%d/%y %H:%M: doesn't match
    %y/%m/%d %H:%M: doesn't match
    460 formats of other shapes (--all lists them)

whole.csv: settled, 1 format fits
  2 timestamps
  fits %d/%m/%Y %H:%M (day, month, year): 12 Apr 2019 12:00:00 to 13 Apr 2019 12:00:00
  ruled out by line 2: 13/04/2019 12:00
    %m/%d/%Y %H:%M: doesn't match
  ruled out by line 1: 12/04/2019 12:00,-23.5
    %Y/%m/%d %H:%M: doesn't match
    %d/%m/%y %H:%M: doesn't match
    %m/%d/%y %H:%M: doesn't match
    %y/%m/%d %H:%M: doesn't match
    460 formats of other shapes (--all lists them)

