hut.csv: settled, 1 format fits
  2 timestamps, and 4 lines with none (line 1, 3, 6, 7)
  fits %Y-%m-%dT%H:%M:%S (year, month, day): 12 Apr 2019 23:30:00 to 13 Apr 2019 00:30:00
  ruled out by line 2: 2019-04-12T23:30:00,1,12/04/2019,11:30 PM,-21.0
    %d-%m-%YT%H:%M:%S: doesn't match
    %m-%d-%YT%H:%M:%S: doesn't match
    %d-%m-%yT%H:%M:%S: doesn't match
    %m-%d-%yT%H:%M:%S: doesn't match
    %y-%m-%dT%H:%M:%S: doesn't match
    460 formats of other shapes (--all lists them)

ridge/snow.txt: settled, 1 format fits
  2 timestamps
  fits %Y-%m-%dT%H:%M:%S (year, month, day): 31 Dec 1999 23:00:00 to 1 Jan 2000 01:00:00
  ruled out by line 1: 1999-12-31T23:00:00;31.12.99 23:00;-23,5
    %d-%m-%YT%H:%M:%S: doesn't match
    %m-%d-%YT%H:%M:%S: doesn't match
    %d-%m-%yT%H:%M:%S: doesn't match
    %m-%d-%yT%H:%M:%S: doesn't match
    %y-%m-%dT%H:%M:%S: doesn't match
    460 formats of other shapes (--all lists them)

