daily.csv: AMBIGUOUS, 3 formats fit and give different dates, so none is chosen
  2 timestamps, and 1 line with none (line 3)
  fits %d/%m/%y (day, month, year): 11 Apr 2019 00:00:00 to 12 Apr 2019 00:00:00
  fits %m/%d/%y (month, day, year): 4 Nov 2019 00:00:00 to 4 Dec 2019 00:00:00
  fits %y/%m/%d (year, month, day): 19 Apr 2011 00:00:00 to 19 Apr 2012 00:00:00
  they first differ on line 1: 11/04/19,5
    %d/%m/%y gives 11 Apr 2019 00:00:00
    %m/%d/%y gives 4 Nov 2019 00:00:00
    %y/%m/%d gives 19 Apr 2011 00:00:00
  ruled out by line 1: 11/04/19,5
    %d/%m/%Y: isn't a real date and time from 1900 to 2099
    %m/%d/%Y: isn't a real date and time from 1900 to 2099
    %Y/%m/%d: isn't a real date and time from 1900 to 2099
    460 formats of other shapes (--all lists them)

seconds.csv: settled, 1 format fits
  1 timestamp, and 1 line with none (line 2)
  fits %d/%m/%Y %H:%M:%S (day, month, year): 13 Apr 2019 14:00:00 to 13 Apr 2019 14:00:00
  ruled out by line 1: 9,13/04/2019 14:00:00,4
    %m/%d/%Y %H:%M:%S: doesn't match
    %Y/%m/%d %H:%M:%S: doesn't match
    %d/%m/%y %H:%M:%S: doesn't match
    %m/%d/%y %H:%M:%S: doesn't match
    %y/%m/%d %H:%M:%S: doesn't match
    460 formats of other shapes (--all lists them)

