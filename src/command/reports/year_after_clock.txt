healthy.log: settled, 1 format fits
  2 timestamps
  fits %b %d %H:%M:%S %Y (month, day, year): 31 Dec 2019 23:00:00 to 1 Jan 2020 00:00:00
  ruled out by line 1: Dec 31 23:00:00 2019 -23.5
    465 formats of other shapes (--all lists them)

reset.log: NO FORMAT FITS
  2 timestamps
  closest: %b %d %H:%M:%S %Y (month, day, year), which breaks on 1 line
    line 2: 2,Jan 1 00:00:00 2000,-41.0
      time runs backward, to 1 Jan 2000 00:00:00 from 13 Dec 2019 12:00:00 on line 1
  ruled out by line 1: 1,Dec 13 12:00:00 2019,-23.5
    465 formats of other shapes (--all lists them)

