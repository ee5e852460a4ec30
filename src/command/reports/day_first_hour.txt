dayfirst.csv: AMBIGUOUS, 2 formats fit and give different dates, so none is chosen
  3 timestamps
  fits %d%m%Y%H (day, month, year): 30 Mar 2019 23:00:00 to 1 Apr 2019 00:00:00
  fits %d%m%y%H%M (day, month, year): 30 Mar 2020 19:23:00 to 1 Apr 2020 19:00:00
  they first differ on line 1: 3003201923,-23.5
    %d%m%Y%H gives 30 Mar 2019 23:00:00
    %d%m%y%H%M gives 30 Mar 2020 19:23:00
  ruled out by line 3: 0104201900,-22.8
    %y%m%d%H%M: time runs backward, to 20 Apr 2001 19:00:00 from 20 Mar 2031 19:00:00 on line 2
    %s: time runs backward, to 21 Apr 1973 00:58:20 from 2 May 2068 16:31:40 on line 2
  ruled out by line 1: 3003201923,-23.5
    %d%m%Y%H%M: doesn't match
    %m%d%Y%H%M: doesn't match
    %m%d%Y%H: doesn't match
    %Y%m%d%H%M: doesn't match
    %Y%m%d%H: leaves "23" unread
    %m%d%y%H%M: doesn't match
    456 formats of other shapes (--all lists them)

