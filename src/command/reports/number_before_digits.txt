packed.log: settled, 1 format fits
  2 timestamps
  fits %Y%m%d %H:%M (year, month, day): 13 Apr 2019 12:00:00 to 13 Apr 2019 13:00:00
  ruled out by line 1: 99998 20190413 12:00 -23.5
    %d%m%Y %H:%M: doesn't match
    %m%d%Y %H:%M: doesn't match
    %d%m%y %H:%M: doesn't match
    %m%d%y %H:%M: doesn't match
    %y%m%d %H:%M: doesn't match
    460 formats of other shapes (--all lists them)

unix.log: settled, 1 format fits
  2 timestamps
  fits %s (seconds since 1970): 4 Mar 2019 12:00:00 to 4 Mar 2019 13:00:00
  ruled out by line 1: 1,1551700800,7
    465 formats of other shapes (--all lists them)

