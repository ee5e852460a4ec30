mail.log: settled, 1 format fits
  2 timestamps
  fits %a %d %b %Y %H:%M:%S%z (day, month, year): 13 Apr 2019 12:00:00 +12:00 to 14 Apr 2019 12:00:00 +12:00
  ruled out by line 1: [Sat, 13 Apr 2019 12:00:00 +1200] up
    465 formats of other shapes (--all lists them)

old.csv: settled, 1 format fits
  2 timestamps, and 1 line with none (line 1)
  fits %d.%m.%Y %H.%M.%S (day, month, year): 13 Apr 2019 12:00:00 to 13 Apr 2019 13:00:00
  ruled out by line 2: "13.04.2019","12.00.00",5
    %m.%d.%Y %H.%M.%S: doesn't match
    %Y.%m.%d %H.%M.%S: doesn't match
    %d.%m.%y %H.%M.%S: doesn't match
    %m.%d.%y %H.%M.%S: doesn't match
    %y.%m.%d %H.%M.%S: doesn't match
    460 formats of other shapes (--all lists them)

logs copied to dated: 2 of 2
