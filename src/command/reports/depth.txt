depth.csv: settled, 1 format fits
  3 timestamps
  fits %d/%m/%Y %H:%M (day, month, year): 13 Apr 2019 12:00:00 to 13 Apr 2019 14:00:00
  ruled out by line 1: 13/04/2019 12:00,-1200
    %m/%d/%Y %H:%M: doesn't match
    %Y/%m/%d %H:%M: doesn't match
    %d/%m/%y %H:%M: doesn't match
    %m/%d/%y %H:%M: doesn't match
    %y/%m/%d %H:%M: doesn't match
    460 formats of other shapes (--all lists them)

spaces.log: settled, 1 format fits
  1 timestamp
  fits %d/%m/%Y %H:%M%z (day, month, year): 13 Apr 2019 12:00:00 -10:00 to 13 Apr 2019 12:00:00 -10:00
  ruled out by line 1: 13/04/2019 12:00 -1000 4.5
    %m/%d/%Y %H:%M%z: doesn't match
    %Y/%m/%d %H:%M%z: doesn't match
    %d/%m/%y %H:%M%z: doesn't match
    %m/%d/%y %H:%M%z: doesn't match
    %y/%m/%d %H:%M%z: doesn't match
    460 formats of other shapes (--all lists them)

zone.csv: settled, 1 format fits
  1 timestamp
  fits %d/%m/%Y %H:%M%z (day, month, year): 13 Apr 2019 12:00:00 -03:00 to 13 Apr 2019 12:00:00 -03:00
  ruled out by line 1: 13/04/2019 12:00,-0300,4.5
    %m/%d/%Y %H:%M%z: doesn't match
    %Y/%m/%d %H:%M%z: doesn't match
    %d/%m/%y %H:%M%z: doesn't match
    %m/%d/%y %H:%M%z: doesn't match
    %y/%m/%d %H:%M%z: doesn't match
    460 formats of other shapes (--all lists them)

