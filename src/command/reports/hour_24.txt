april.csv: NO FORMAT FITS
  2 timestamps
  closest: %Y%m%d%H%M%S (year, month, day), which breaks on 1 line
    line 2: 20190431240000,5
      isn't a real date and time from 1900 to 2099
  ruled out by line 1: 20190430230000,5
    %d%m%Y%H%M%S: doesn't match
    %m%d%Y%H%M%S: leaves "0" unread
    %d%m%y%H%M%S: doesn't match
    %m%d%y%H%M%S: doesn't match
    %y%m%d%H%M%S: doesn't match
    460 formats of other shapes (--all lists them)

aws.csv: settled, 1 format fits
  3 timestamps
  fits %Y%m%d%H%M%S (year, month, day): 31 Dec 2019 23:00:00 to 1 Jan 2020 01:00:00
  ruled out by line 1: 20191231230000,5
    %d%m%Y%H%M%S: doesn't match
    %m%d%Y%H%M%S: leaves "0" unread
    %d%m%y%H%M%S: doesn't match
    %m%d%y%H%M%S: doesn't match
    %y%m%d%H%M%S: doesn't match
    460 formats of other shapes (--all lists them)

late.csv: NO FORMAT FITS
  2 timestamps
  closest: %Y%m%d%H%M%S (year, month, day), which breaks on 1 line
    line 2: 20190413240001,5
      doesn't match
  ruled out by line 1: 20190413230000,5
    %d%m%Y%H%M%S: doesn't match
    %m%d%Y%H%M%S: leaves "00" unread
    %d%m%y%H%M%S: doesn't match
    %m%d%y%H%M%S: doesn't match
    %y%m%d%H%M%S: doesn't match
    460 formats of other shapes (--all lists them)

plain.csv: NO FORMAT FITS
  2 timestamps
  closest: %Y-%m-%d %H:%M (year, month, day), which breaks on 1 line
    line 2: 2019-04-13 24:00,5
      doesn't match
  ruled out by line 1: 2019-04-13 23:00,5
    %d-%m-%Y %H:%M: doesn't match
    %m-%d-%Y %H:%M: doesn't match
    %d-%m-%y %H:%M: doesn't match
    %m-%d-%y %H:%M: doesn't match
    %y-%m-%d %H:%M: doesn't match
    460 formats of other shapes (--all lists them)

unix.csv: settled, 1 format fits
  2 timestamps
  fits %s (seconds since 1970): 25 Sep 2020 05:40:00 to 25 Sep 2020 06:40:00
  ruled out by line 2: 1601016000,6
    %d%m%y%H%M: leaves "0" unread
    %y%m%d%H%M: leaves "0" unread
  ruled out by line 1: 1601012400,5
    463 formats of other shapes (--all lists them)

logs copied to dated: 2 of 5
  not copied: april.csv (no format fits)
  not copied: late.csv (no format fits)
  not copied: plain.csv (no format fits)
