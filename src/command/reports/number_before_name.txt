dashes.csv: settled, 1 format fits
  2 timestamps
  fits %b-%d-%Y (month, day, year): 13 Apr 2019 00:00:00 to 14 Apr 2019 00:00:00
  ruled out by line 1: 99999,Apr-13-2019,5
    %d-%b-%Y: doesn't match
    %Y-%b-%d: doesn't match
    %d-%b-%y: doesn't match
    %b-%d-%y: leaves "19" unread
    %y-%b-%d: doesn't match
    460 formats of other shapes (--all lists them)

reset.txt: NO FORMAT FITS
  2 timestamps
  closest: %a %b %d %H:%M:%S %Y (month, day, year), which breaks on 1 line
    line 2: 8;Sat Jan 1 00:00:00 2000;-48
      time runs backward, to 1 Jan 2000 00:00:00 from 3 Apr 2019 13:05:09 on line 1
  ruled out by line 1: 7;Wed Apr 3 13:05:09 2019;-41
    465 formats of other shapes (--all lists them)

