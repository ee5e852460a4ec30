mast.log: AMBIGUOUS, 2 formats fit and give different dates, so none is chosen
  2 timestamps
  fits %d/%m %H:%M (day, month): 3 Apr 2018 06:00:00 to 3 May 2018 06:00:00
  fits %m/%d %H:%M (month, day): 4 Mar 2018 06:00:00 to 5 Mar 2018 06:00:00
  they first differ on line 1: 03/04 06:00,4.1
    %d/%m %H:%M gives 3 Apr 2018 06:00:00
    %m/%d %H:%M gives 4 Mar 2018 06:00:00
  ruled out by line 1: 03/04 06:00,4.1
    464 formats of other shapes (--all lists them)

radio.log: settled, 1 format fits
  3 timestamps, and 2 lines with none (line 1, 4)
  fits %b %d %H:%M:%S (month, day): 31 Dec 2018 23:00:00 to 2 Jan 2019 01:00:00
  ruled out by line 2: Dec 31 23:00:00;12.4
    %d %b %H:%M:%S: doesn't match
    464 formats of other shapes (--all lists them)

logs copied to dated: 1 of 2
  not copied: mast.log (ambiguous)
