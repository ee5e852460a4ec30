hourly.csv: AMBIGUOUS, 2 formats fit and give different dates, so none is chosen
  3 timestamps
  fits %Y%m%d%H (year, month, day): 13 Apr 2019 23:00:00 to 14 Apr 2019 01:00:00
  fits %s (seconds since 1970): 24 Dec 2033 12:48:43 to 24 Dec 2033 12:50:01
  they first differ on line 1: 2019041323,5
    %Y%m%d%H gives 13 Apr 2019 23:00:00
    %s gives 24 Dec 2033 12:48:43
  ruled out by line 1: 2019041323,5
    %d%m%Y%H: doesn't match
    %m%d%Y%H: leaves "23" unread
    462 formats of other shapes (--all lists them)

short.csv: AMBIGUOUS, 3 formats fit and give different dates, so none is chosen
  3 timestamps
  fits %d%m%y%H%M (day, month, year): 19 Apr 2013 23:00:00 to 19 Apr 2014 01:00:00
  fits %y%m%d%H%M (year, month, day): 13 Apr 2019 23:00:00 to 14 Apr 2019 01:00:00
  fits %s (seconds since 1970): 4 May 2030 13:38:20 to 4 May 2030 15:48:20
  they first differ on line 1: 1904132300,5
    %d%m%y%H%M gives 19 Apr 2013 23:00:00
    %y%m%d%H%M gives 13 Apr 2019 23:00:00
    %s gives 4 May 2030 13:38:20
  ruled out by line 1: 1904132300,5
    %d%m%Y%H%M: doesn't match
    %m%d%Y%H%M: doesn't match
    %Y%m%d%H%M: doesn't match
    %m%d%y%H%M: doesn't match
    459 formats of other shapes (--all lists them)

