aws.dat: settled, 1 format fits
  2 timestamps, and 1 line with none (line 1)
  fits %Y-%m-%dT%H:%M:%S (year, month, day): 31 Dec 2019 23:59:60 to 1 Jan 2020 00:10:00
  ruled out by line 2: 2019-12-31T23:59:60,AWS7,20191231,235960,987.1
    %d-%m-%YT%H:%M:%S: doesn't match
    %m-%d-%YT%H:%M:%S: doesn't match
    %d-%m-%yT%H:%M:%S: doesn't match
    %m-%d-%yT%H:%M:%S: doesn't match
    %y-%m-%dT%H:%M:%S: doesn't match
    460 formats of other shapes (--all lists them)

