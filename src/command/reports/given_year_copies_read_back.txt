radio.log: settled, 1 format fits
  3 timestamps, and 2 lines with none (line 1, 4)
  fits %Y-%m-%dT%H:%M:%S (year, month, day): 31 Dec 2018 23:00:00 to 2 Jan 2019 01:00:00
  ruled out by line 2: 2018-12-31T23:00:00;Dec 31 23:00:00;12.4
    %d-%m-%YT%H:%M:%S: doesn't match
    %m-%d-%YT%H:%M:%S: doesn't match
    %d-%m-%yT%H:%M:%S: doesn't match
    %m-%d-%yT%H:%M:%S: doesn't match
    %y-%m-%dT%H:%M:%S: doesn't match
    460 formats of other shapes (--all lists them)

