column.csv: settled, 1 format fits
  2 timestamps
  fits %b %d %H:%M:%S (month, day): 13 Dec 12:00:00 to 13 Dec 13:00:00
  ruled out by line 1: Dec 13 12:00:00,2019
    %d %b %H:%M:%S: doesn't match
    464 formats of other shapes (--all lists them)

counts.log: settled, 1 format fits
  3 timestamps
  fits %b %d %H:%M:%S (month, day): 13 Dec 12:00:00 to 13 Dec 14:00:00
  ruled out by line 1: Dec 13 12:00:00 2048
    %d %b %H:%M:%S: doesn't match
    464 formats of other shapes (--all lists them)

other.log: NO FORMAT FITS
  1 timestamp
  closest: %d %b %H:%M (day, month), which breaks on 1 line
    line 1: 13 Dec 12:00 2019 -23.5
      leaves " 2019" unread
  ruled out by line 1: 13 Dec 12:00 2019 -23.5
    %b %d %H:%M: doesn't match
    464 formats of other shapes (--all lists them)

