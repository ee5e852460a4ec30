columns.csv: settled, 1 format fits
  2 timestamps
  fits %d %b %Y (day, month, year): 13 Apr 2019 00:00:00 to 14 Apr 2019 00:00:00
  ruled out by line 1: 13,Apr,2019,5
    %b %d %Y: doesn't match
    %Y %b %d: leaves "19" unread
    %d %b %y: leaves "19" unread
    %b %d %y: doesn't match
    %y %b %d: leaves "19" unread
    460 formats of other shapes (--all lists them)

counter.csv: settled, 1 format fits
  2 timestamps
  fits %Y%m%d (year, month, day): 13 Apr 2019 00:00:00 to 14 Apr 2019 00:00:00
  ruled out by line 1: 20190413,123456
    %d%m%Y: doesn't match
    %m%d%Y: leaves "3" unread
    %d%m%y: doesn't match
    %m%d%y: doesn't match
    %y%m%d: doesn't match
    460 formats of other shapes (--all lists them)

spaces.txt: settled, 1 format fits
  2 timestamps
  fits %d %b %y (day, month, year): 13 Apr 1999 00:00:00 to 14 Apr 1999 00:00:00
  ruled out by line 1: 13 Apr 99 2019
    %d %b %Y: isn't a real date and time from 1900 to 2099
    %b %d %Y: doesn't match
    %Y %b %d: leaves "9" unread
    %b %d %y: doesn't match
    %y %b %d: leaves "9" unread
    460 formats of other shapes (--all lists them)

