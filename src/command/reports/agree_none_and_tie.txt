agree.csv: settled, 2 formats fit and give the same dates
  2 timestamps
  fits %d/%m/%Y (day, month, year): 3 Mar 2019 00:00:00 to 4 Apr 2019 00:00:00
  fits %m/%d/%Y (month, day, year): 3 Mar 2019 00:00:00 to 4 Apr 2019 00:00:00
  ruled out by line 1: 03/03/2019,5
    %Y/%m/%d: leaves "19" unread
    %d/%m/%y: leaves "19" unread
    %m/%d/%y: leaves "19" unread
    %y/%m/%d: leaves "19" unread
    460 formats of other shapes (--all lists them)

door.csv: NO FORMAT FITS
  2 timestamps
  no format comes close, since none matches any timestamp
  ruled out by line 1: 2,door open
    466 formats of other shapes (--all lists them)

tied.csv: NO FORMAT FITS
  3 timestamps
  tied for closest: %d/%m/%Y (day, month, year), which breaks on 1 line
    line 3: 04/14/2019,7
      doesn't match
  tied for closest: %m/%d/%Y (month, day, year), which breaks on 1 line
    line 2: 13/04/2019,6
      doesn't match
  ruled out by line 1: 03/04/2019,5
    %Y/%m/%d: leaves "19" unread
    %d/%m/%y: leaves "19" unread
    %m/%d/%y: leaves "19" unread
    %y/%m/%d: leaves "19" unread
    460 formats of other shapes (--all lists them)

