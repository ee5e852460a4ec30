before.log: NO FORMAT FITS
  2 timestamps
  closest: %d/%m %H:%M (day, month), which breaks on 1 line
    line 2: 31/12 23:59,6
      isn't a real date and time from 1900 to 2099
  ruled out by line 2: 31/12 23:59,6
    %m/%d %H:%M: doesn't match
  ruled out by line 1: 01/01 00:00,5
    464 formats of other shapes (--all lists them)

leap.log: NO FORMAT FITS
  3 timestamps
  closest: %d/%m %H:%M (day, month), which breaks on 1 line
    line 2: 29/02 06:00,6
      isn't a real date and time from 1900 to 2099
  ruled out by line 1: 28/02 06:00,5
    %m/%d %H:%M: doesn't match
    464 formats of other shapes (--all lists them)

zone.log: NO FORMAT FITS
  2 timestamps
  closest: %d/%m %H:%M%z (day, month), which breaks on 1 line
    line 2: 01/01 00:30+0000,6
      time runs backward, to 1 Jan 1901 00:30:00 from 31 Dec 1900 23:30:00 -02:00 on line 1
  ruled out by line 1: 31/12 23:30-0200,5
    %m/%d %H:%M%z: doesn't match
    464 formats of other shapes (--all lists them)

