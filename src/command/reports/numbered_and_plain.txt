numbered.csv: settled, 1 format fits
  2 timestamps, and 1 line with none (line 1)
  fits %d %b %Y %H:%M (day, month, year): 13 Apr 2019 12:00:00 to 14 Apr 2019 12:00:00
  ruled out by line 2: 1,13 Apr 2019 12:00,-23.5
    %b %d %Y %H:%M: doesn't match
    %Y %b %d %H:%M: doesn't match
    %d %b %y %H:%M: doesn't match
    %b %d %y %H:%M: doesn't match
    %y %b %d %H:%M: doesn't match
    460 formats of other shapes (--all lists them)

plain.csv: settled, 1 format fits
  2 timestamps, and 1 line with none (line 1)
  fits %d %b %Y %H:%M (day, month, year): 13 Apr 2019 12:00:00 to 14 Apr 2019 12:00:00
  ruled out by line 2: 13 Apr 2019 12:00,-23.5
    %b %d %Y %H:%M: doesn't match
    %Y %b %d %H:%M: doesn't match
    %d %b %y %H:%M: doesn't match
    %b %d %y %H:%M: doesn't match
    %y %b %d %H:%M: doesn't match
    460 formats of other shapes (--all lists them)

