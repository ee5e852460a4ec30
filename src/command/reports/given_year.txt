hut.csv: settled, 1 format fits
  2 timestamps
  fits %d.%m.%y %H:%M (day, month, year): 31 Dec 1999 23:00:00 to 1 Jan 2000 01:00:00
  ruled out by line 1: 31.12.99 23:00;-23,5
    %d.%m.%Y %H:%M: isn't a real date and time from 1900 to 2099
    %m.%d.%Y %H:%M: doesn't match
    %Y.%m.%d %H:%M: doesn't match
    %m.%d.%y %H:%M: doesn't match
    %y.%m.%d %H:%M: doesn't match
    460 formats of other shapes (--all lists them)

tide.log: settled, 1 format fits
  2 timestamps, and 1 line with none (line 1)
  fits %d/%m %H:%M (day, month): 12 Apr 2019 06:00:00 to 13 Apr 2019 06:00:00
  ruled out by line 3: 13/04 06:00,1.4
    %m/%d %H:%M: doesn't match
  ruled out by line 2: 12/04 06:00,1.2
    464 formats of other shapes (--all lists them)

