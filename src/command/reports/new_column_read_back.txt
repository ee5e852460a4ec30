daily.txt: settled, 1 format fits
  2 timestamps
  fits %Y-%m-%d (year, month, day): 13 Apr 2019 00:00:00 to 14 Apr 2019 00:00:00
  ruled out by line 1: 2019-04-13 Apr 13, 2019 12
    %d-%m-%Y: doesn't match
    %m-%d-%Y: doesn't match
    %d-%m-%y: doesn't match
    %m-%d-%y: doesn't match
    %y-%m-%d: doesn't match
    460 formats of other shapes (--all lists them)

gps.csv: settled, 1 format fits
  3 timestamps
  fits %Y-%m-%dT%H:%M:%S%z (year, month, day): 13 Apr 2019 12:00:00.5 -03:30 to 14 Apr 2019 03:30:02 +12:00
  ruled out by line 1: 2019-04-13T12:00:00.50-03:30|13/04/2019 12:00:00.500-0330|7
    %d-%m-%YT%H:%M:%S%z: doesn't match
    %m-%d-%YT%H:%M:%S%z: doesn't match
    %d-%m-%yT%H:%M:%S%z: doesn't match
    %m-%d-%yT%H:%M:%S%z: doesn't match
    %y-%m-%dT%H:%M:%S%z: doesn't match
    460 formats of other shapes (--all lists them)

unix.log: settled, 1 format fits
  2 timestamps
  fits %Y-%m-%dT%H:%M:%S%z (year, month, day): 4 Mar 2019 12:00:00 to 4 Mar 2019 13:00:00
  ruled out by line 1: 2019-03-04T12:00:00+00:00 1551700800 7
    %d-%m-%YT%H:%M:%S%z: doesn't match
    %m-%d-%YT%H:%M:%S%z: doesn't match
    %d-%m-%yT%H:%M:%S%z: doesn't match
    %m-%d-%yT%H:%M:%S%z: doesn't match
    %y-%m-%dT%H:%M:%S%z: doesn't match
    460 formats of other shapes (--all lists them)

