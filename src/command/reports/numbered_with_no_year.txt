mast.log: AMBIGUOUS, 2 formats fit and give different dates, so none is chosen
  2 timestamps
  fits %d/%m %H:%M (day, month): 3 Apr 12:00:00 to 3 May 12:00:00
  fits %m/%d %H:%M (month, day): 4 Mar 12:00:00 to 5 Mar 12:00:00
  they first differ on line 1: 1,03/04 12:00,4.1
    %d/%m %H:%M gives 3 Apr 12:00:00
    %m/%d %H:%M gives 4 Mar 12:00:00
  ruled out by line 1: 1,03/04 12:00,4.1
    464 formats of other shapes (--all lists them)

