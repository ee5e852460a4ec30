damaged.csv: NO FORMAT FITS
  10 timestamps
  closest: %Y%m%d %H%M%S (year, month, day), which breaks on 1 line
    line 5: 20190413,1?0000,4.5
      doesn't match
  ruled out by line 1: 20190413,100000,4.5
    %d%m%Y %H%M%S: doesn't match
    %m%d%Y %H%M%S: leaves "00" unread
    %d%m%y %H%M%S: doesn't match
    %m%d%y %H%M%S: doesn't match
    %y%m%d %H%M%S: doesn't match
    460 formats of other shapes (--all lists them)

pressure.csv: settled, 1 format fits
  4 timestamps
  fits %Y%m%d (year, month, day): 13 Apr 2019 00:00:00 to 16 Apr 2019 00:00:00
  ruled out by line 1: 20190413,101325
    %d%m%Y: doesn't match
    %m%d%Y: leaves "3" unread
    %d%m%y: doesn't match
    %m%d%y: doesn't match
    %y%m%d: doesn't match
    460 formats of other shapes (--all lists them)

