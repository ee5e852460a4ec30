snow.txt: settled, 1 format fits
  4 timestamps
  fits %d %b (day, month): 13 Nov 1900 00:00:00 to 13 Jan 1902 00:00:00
  ruled out by line 1: 13 Nov,10.5
    %b %d: doesn't match
    464 formats of other shapes (--all lists them)

