cut.log: settled, 1 format fits
  2 timestamps, and 1 line with none (line 3)
  fits %m/%d/%Y %I:%M:%S %p (month, day, year): 13 Apr 2019 13:05:09.25 to 13 Apr 2019 13:05:09.75
  ruled out by line 1: AWS3: 04/13/2019 01:05:09,250 PM: 5
    %d/%m/%Y %I:%M:%S %p: doesn't match
    %Y/%m/%d %I:%M:%S %p: doesn't match
    %d/%m/%y %I:%M:%S %p: doesn't match
    %m/%d/%y %I:%M:%S %p: doesn't match
    %y/%m/%d %I:%M:%S %p: doesn't match
    460 formats of other shapes (--all lists them)

whole.log: settled, 1 format fits
  2 timestamps
  fits %b %d %H:%M:%S %Y (month, day, year): 9 Dec 2019 12:00:00 to 10 Dec 2019 12:00:00
  ruled out by line 1: AWS3:north Dec  9 12:00:00 2019: 5
    465 formats of other shapes (--all lists them)

