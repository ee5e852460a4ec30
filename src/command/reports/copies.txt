.notes: hidden, so passed over

buoy.txt: NO FORMAT FITS
  2 timestamps
  closest: %d.%m.%Y %H:%M (day, month, year), which breaks on 1 line
    line 2: 01.01.2000 00:00;-40
      time runs backward, to 1 Jan 2000 00:00:00 from 13 Jul 2019 18:00:00 on line 1
  ruled out by line 1: 13.07.2019 18:00;-48
    %m.%d.%Y %H:%M: doesn't match
    %Y.%m.%d %H:%M: doesn't match
    %d.%m.%y %H:%M: doesn't match
    %m.%d.%y %H:%M: doesn't match
    %y.%m.%d %H:%M: doesn't match
    460 formats of other shapes (--all lists them)

hut.csv: settled, 1 format fits
  2 timestamps, and 4 lines with none (line 1, 3, 6, 7)
  fits %d/%m/%Y %I:%M %p (day, month, year): 12 Apr 2019 23:30:00 to 13 Apr 2019 00:30:00
  ruled out by line 5: 2,13/04/2019,12:30 AM,-23.5
    %m/%d/%Y %I:%M %p: doesn't match
  ruled out by line 2: 1,12/04/2019,11:30 PM,-21.0
    %Y/%m/%d %I:%M %p: doesn't match
    %d/%m/%y %I:%M %p: doesn't match
    %m/%d/%y %I:%M %p: doesn't match
    %y/%m/%d %I:%M %p: doesn't match
    460 formats of other shapes (--all lists them)

mast.log: AMBIGUOUS, 2 formats fit and give different dates, so none is chosen
  2 timestamps
  fits %d/%m/%Y %H:%M (day, month, year): 3 Apr 2019 06:00:00 to 3 May 2019 06:00:00
  fits %m/%d/%Y %H:%M (month, day, year): 4 Mar 2019 06:00:00 to 5 Mar 2019 06:00:00
  they first differ on line 1: 03/04/2019 06:00 4.1
    %d/%m/%Y %H:%M gives 3 Apr 2019 06:00:00
    %m/%d/%Y %H:%M gives 4 Mar 2019 06:00:00
  ruled out by line 1: 03/04/2019 06:00 4.1
    %Y/%m/%d %H:%M: doesn't match
    %d/%m/%y %H:%M: doesn't match
    %m/%d/%y %H:%M: doesn't match
    %y/%m/%d %H:%M: doesn't match
    460 formats of other shapes (--all lists them)

readme.txt: NO TIMESTAMPS, no line starts with one

ridge/snow.txt: settled, 1 format fits
  2 timestamps
  fits %d.%m.%y %H:%M (day, month, year): 31 Dec 1999 23:00:00 to 1 Jan 2000 01:00:00
  ruled out by line 1: 31.12.99 23:00;-23,5
    %d.%m.%Y %H:%M: isn't a real date and time from 1900 to 2099
    %m.%d.%Y %H:%M: doesn't match
    %Y.%m.%d %H:%M: doesn't match
    %m.%d.%y %H:%M: doesn't match
    %y.%m.%d %H:%M: doesn't match
    460 formats of other shapes (--all lists them)

tide.log: settled, 1 format fits
  2 timestamps
  fits %b %d %H:%M:%S (month, day): 31 Dec 23:00:00 to 1 Jan 01:00:00
  ruled out by line 1: Dec 31 23:00:00 1.2
    %d %b %H:%M:%S: doesn't match
    464 formats of other shapes (--all lists them)

logs copied to dated: 2 of 6
  not copied: buoy.txt (no format fits)
  not copied: mast.log (ambiguous)
  not copied: readme.txt (no timestamps)
  not copied: tide.log (no year)
