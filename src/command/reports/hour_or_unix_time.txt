hourly.csv: AMBIGUOUS, 2 formats fit and give different dates, so none is chosen
  2 timestamps
  fits %Y%m%d%H (year, month, day): 3 Apr 2019 12:00:00 to 3 Apr 2019 13:00:00
  fits %s (seconds since 1970): 24 Dec 2033 12:31:52 to 24 Dec 2033 12:31:53
  they first differ on line 1: 2019040312,-23.5
    %Y%m%d%H gives 3 Apr 2019 12:00:00
    %s gives 24 Dec 2033 12:31:52
  ruled out by line 1: 2019040312,-23.5
    %d%m%Y%H: doesn't match
    %m%d%Y%H: leaves "12" unread
    462 formats of other shapes (--all lists them)

unix.log: settled, 1 format fits
  2 timestamps
  fits %s (seconds since 1970): 4 Mar 2019 12:00:00 to 4 Mar 2019 13:00:00
  ruled out by line 1: 1551700800 7
    465 formats of other shapes (--all lists them)

