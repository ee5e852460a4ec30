back.log: NO FORMAT FITS
  4 timestamps
  closest: %b %d %H:%M:%S (month, day), which breaks on 1 line
    line 3: Dec 31 23:59:58
      time runs backward, to 31 Dec 23:59:58 from 1 Jan 00:00:05 on line 2
  ruled out by line 1: Dec 31 23:00:00
    %d %b %H:%M:%S: doesn't match
    464 formats of other shapes (--all lists them)

long.log: settled, 1 format fits
  2 timestamps
  fits %d/%m %H:%M (day, month): 1 Jan 00:00:00 to 16 Dec 00:00:00
  ruled out by line 2: 16/12 00:00
    %m/%d %H:%M: doesn't match
  ruled out by line 1: 01/01 00:00
    464 formats of other shapes (--all lists them)

longer.log: NO FORMAT FITS
  2 timestamps
  closest: %d/%m %H:%M (day, month), which breaks on 1 line
    line 2: 16/12 00:01
      time runs backward, to 16 Dec 00:01:00 from 1 Jan 00:00:00 on line 1
  ruled out by line 2: 16/12 00:01
    %m/%d %H:%M: doesn't match
  ruled out by line 1: 01/01 00:00
    464 formats of other shapes (--all lists them)

zone.log: settled, 1 format fits
  3 timestamps
  fits %d/%m %H:%M%z (day, month): 1 Jan 00:30:00 +13:00 to 1 Jan 00:45:00 +12:00
  ruled out by line 2: 31/12 23:45+1200
    %m/%d %H:%M%z: doesn't match
  ruled out by line 1: 01/01 00:30+1300
    464 formats of other shapes (--all lists them)

