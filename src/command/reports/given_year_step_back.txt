back.log: NO FORMAT FITS
  4 timestamps
  closest: %b %d %H:%M:%S (month, day), which breaks on 1 line
    line 3: Dec 31 23:59:58
      time runs backward, to 31 Dec 2019 23:59:58 from 1 Jan 2020 00:00:05 on line 2
  ruled out by line 1: Dec 31 23:00:00
    %d %b %H:%M:%S: doesn't match
    464 formats of other shapes (--all lists them)

zone.log: settled, 1 format fits
  3 timestamps
  fits %d/%m %H:%M%z (day, month): 1 Jan 2019 00:30:00 +13:00 to 1 Jan 2019 00:45:00 +12:00
  ruled out by line 2: 31/12 23:45+1200,6
    %m/%d %H:%M%z: doesn't match
  ruled out by line 1: 01/01 00:30+1300,5
    464 formats of other shapes (--all lists them)

logs copied to dated: 1 of 2
  not copied: back.log (no format fits)
