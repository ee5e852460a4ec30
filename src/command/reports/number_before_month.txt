hut.csv: settled, 1 format fits
  2 timestamps
  fits %b %d %Y %H:%M (month, day, year): 14 Apr 2019 06:00:00 to 14 Apr 2019 07:00:00
  ruled out by line 1: 31,Apr 14 2019 06:00,-23.5
    %d %b %Y %H:%M: doesn't match
    %Y %b %d %H:%M: doesn't match
    %d %b %y %H:%M: doesn't match
    %b %d %y %H:%M: doesn't match
    %y %b %d %H:%M: doesn't match
    460 formats of other shapes (--all lists them)

