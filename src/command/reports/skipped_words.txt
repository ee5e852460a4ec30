aws.dat: settled, 1 format fits
  2 timestamps, and 1 line with none (line 1)
  fits %Y%m%d %H%M%S (year, month, day): 31 Dec 2019 23:59:60 to 1 Jan 2020 00:10:00
  ruled out by line 2: AWS7,20191231,235960,987.1
    %d%m%Y %H%M%S: doesn't match
    %m%d%Y %H%M%S: leaves "60" unread
    %d%m%y %H%M%S: doesn't match
    %m%d%y %H%M%S: doesn't match
    %y%m%d %H%M%S: doesn't match
    460 formats of other shapes (--all lists them)

logs copied to dated: 1 of 1
