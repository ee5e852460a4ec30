fraction.csv: NO FORMAT FITS
  1 timestamp
  closest: %Y%m%d %H%M%S (year, month, day), which breaks on 1 line
    line 1: 20190413 130500.25,5
      leaves ".25" unread
  ruled out by line 1: 20190413 130500.25,5
    %d%m%Y %H%M%S: doesn't match
    %m%d%Y %H%M%S: leaves "00.25" unread
    %d%m%y %H%M%S: doesn't match
    %m%d%y %H%M%S: doesn't match
    %y%m%d %H%M%S: doesn't match
    460 formats of other shapes (--all lists them)

offset.csv: NO FORMAT FITS
  1 timestamp
  closest: %Y%m%d %H%M%S (year, month, day), which breaks on 1 line
    line 1: 20190413,130500+1200,5
      leaves "+1200" unread
  ruled out by line 1: 20190413,130500+1200,5
    %d%m%Y %H%M%S: doesn't match
    %m%d%Y %H%M%S: leaves "00+1200" unread
    %d%m%y %H%M%S: doesn't match
    %m%d%y %H%M%S: doesn't match
    %y%m%d %H%M%S: doesn't match
    460 formats of other shapes (--all lists them)

pm.csv: NO FORMAT FITS
  1 timestamp
  closest: %Y%m%d %H%M%S (year, month, day), which breaks on 1 line
    line 1: 20190413 010500PM,5
      leaves "PM" unread
  ruled out by line 1: 20190413 010500PM,5
    %d%m%Y %H%M%S: doesn't match
    %m%d%Y %H%M%S: leaves "00PM" unread
    %d%m%y %H%M%S: doesn't match
    %m%d%y %H%M%S: doesn't match
    %y%m%d %H%M%S: doesn't match
    460 formats of other shapes (--all lists them)

pressure.csv: settled, 1 format fits
  2 timestamps
  fits %Y%m%d (year, month, day): 13 Apr 2019 00:00:00 to 14 Apr 2019 00:00:00
  ruled out by line 1: 20190413,101325.5
    %d%m%Y: doesn't match
    %m%d%Y: leaves "3" unread
    %d%m%y: doesn't match
    %m%d%y: doesn't match
    %y%m%d: doesn't match
    460 formats of other shapes (--all lists them)

zulu.csv: NO FORMAT FITS
  2 timestamps
  closest: %Y%m%d %H%M%S (year, month, day), which breaks on 2 lines
    line 1: 20190413 130500Z,5
      leaves "Z" unread
    line 2: 20190413 120500Z,5
      leaves "Z" unread
  ruled out by line 1: 20190413 130500Z,5
    %d%m%Y %H%M%S: doesn't match
    %m%d%Y %H%M%S: leaves "00Z" unread
    %d%m%y %H%M%S: doesn't match
    %m%d%y %H%M%S: doesn't match
    %y%m%d %H%M%S: doesn't match
    460 formats of other shapes (--all lists them)

