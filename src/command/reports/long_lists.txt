many.csv: NO FORMAT FITS
  12 timestamps, and 12 lines with none (line 2, 4, 6, 8, 10, 12, 14, 16, 18, 20, ...)
  closest: %d/%m/%Y (day, month, year), which breaks on 12 lines
    line 1: 13/04/2019x,5
      leaves "x" unread
    line 3: 14/04/2019x,5
      leaves "x" unread
    line 5: 15/04/2019x,5
      leaves "x" unread
    line 7: 16/04/2019x,5
      leaves "x" unread
    line 9: 17/04/2019x,5
      leaves "x" unread
    line 11: 18/04/2019x,5
      leaves "x" unread
    line 13: 19/04/2019x,5
      leaves "x" unread
    line 15: 20/04/2019x,5
      leaves "x" unread
    line 17: 21/04/2019x,5
      leaves "x" unread
    line 19: 22/04/2019x,5
      leaves "x" unread
    and 2 more
  ruled out by line 1: 13/04/2019x,5
    %m/%d/%Y: doesn't match
    %Y/%m/%d: leaves "19x" unread
    %d/%m/%y: leaves "19x" unread
    %m/%d/%y: doesn't match
    %y/%m/%d: leaves "19x" unread
    460 formats of other shapes (--all lists them)

wide.tsv: settled, 1 format fits
  1 timestamp
  fits %d/%m/%Y (day, month, year): 13 Apr 2019 00:00:00 to 13 Apr 2019 00:00:00
  ruled out by line 1: 13/04/2019 -23.5 -23.5 -23.5 -23.5 -23.5 -23.5 -23.5 -23.5 -23.5 -23.5 -23.5 -23.5 -23.5 -23.5 -23.5 -23.5 -23.5 -23.5 -...
    %m/%d/%Y: doesn't match
    %Y/%m/%d: leaves "19" unread
    %d/%m/%y: leaves "19" unread
    %m/%d/%y: doesn't match
    %y/%m/%d: leaves "19" unread
    460 formats of other shapes (--all lists them)

