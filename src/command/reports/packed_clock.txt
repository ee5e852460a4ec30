columns.csv: AMBIGUOUS, 2 formats fit and give different dates, so none is chosen
  2 timestamps
  fits %d%m%y %H%M%S (day, month, year): 19 Apr 2013 13:05:00 to 19 Apr 2013 14:05:00
  fits %y%m%d %H%M%S (year, month, day): 13 Apr 2019 13:05:00 to 13 Apr 2019 14:05:00
  they first differ on line 1: 1,190413,130500,4.5
    %d%m%y %H%M%S gives 19 Apr 2013 13:05:00
    %y%m%d %H%M%S gives 13 Apr 2019 13:05:00
  ruled out by line 1: 1,190413,130500,4.5
    %d%m%Y %H%M%S: doesn't match
    %m%d%Y %H%M%S: doesn't match
    %Y%m%d %H%M%S: doesn't match
    %m%d%y %H%M%S: doesn't match
    460 formats of other shapes (--all lists them)

reset.log: NO FORMAT FITS
  2 timestamps
  closest: %Y%m%d %H%M%S (year, month, day), which breaks on 1 line
    line 2: 20190413 120500 4.1
      time runs backward, to 13 Apr 2019 12:05:00 from 13 Apr 2019 13:05:00 on line 1
  ruled out by line 1: 20190413 130500 4.5
    %d%m%Y %H%M%S: doesn't match
    %m%d%Y %H%M%S: leaves "00" unread
    %d%m%y %H%M%S: doesn't match
    %m%d%y %H%M%S: doesn't match
    %y%m%d %H%M%S: doesn't match
    460 formats of other shapes (--all lists them)

