buoy.txt: NO FORMAT FITS
  4 timestamps
  closest: %d/%m %H:%M (day, month), which breaks on 1 line
    line 3: 01/01 00:00;-40
      time runs backward, to 1 Jan 2022 00:00:00 from 20 Jan 2022 18:00:00 on line 2
  ruled out by line 1: 30/12 18:00;-41
    %m/%d %H:%M: doesn't match
    464 formats of other shapes (--all lists them)

