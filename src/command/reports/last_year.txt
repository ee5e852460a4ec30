tide.log: settled, 1 format fits
  1 timestamp
  fits %d/%m %H:%M (day, month): 13 Apr 2099 06:00:00 to 13 Apr 2099 06:00:00
  ruled out by line 1: 13/04 06:00,1.4
    %m/%d %H:%M: doesn't match
    464 formats of other shapes (--all lists them)

logs copied to dated: 1 of 1
