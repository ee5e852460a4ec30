// A year after the clock, a packed clock or an offset, and measurements that look like them.
import server/scenarios
import ../main { with_logs }
import ./saved_reports { check_report }

test "a reset that shows in a year after the clock is caught" with scenarios {
  files: List<(Str, [u8])> = [
    ("logs/healthy.log", "Dec 31 23:00:00 2019 -23.5\nJan 1 00:00:00 2020 -23.1\n"),
    ("logs/reset.log", "1,Dec 13 12:00:00 2019,-23.5\n2,Jan 1 00:00:00 2000,-41.0\n"),
  ]

  expected = """
    healthy.log: settled, 1 format fits
      2 timestamps
      fits %b %d %H:%M:%S %Y (month, day, year): 31 Dec 2019 23:00:00 to 1 Jan 2020 00:00:00

    reset.log: NO FORMAT FITS
      2 timestamps
      closest: %b %d %H:%M:%S %Y (month, day, year), which breaks on 1 line
        line 2: 2,Jan 1 00:00:00 2000,-41.0
          time runs backward, to 1 Jan 2000 00:00:00 from 13 Dec 2019 12:00:00 on line 1
    """

  with_logs(files, () => {
    check_report("logs", expected, saved_as: "year_after_clock", exit_code: 1)
  })
}

test "a number after the clock may be a measurement, or a year that's left unread" with scenarios {
  files: List<(Str, [u8])> = [
    ("logs/column.csv", "Dec 13 12:00:00,2019\nDec 13 13:00:00,2011\n"),
    ("logs/counts.log", "Dec 13 12:00:00 2048\nDec 13 13:00:00 1990\nDec 13 14:00:00 2104\n"),
    ("logs/other.log", "13 Dec 12:00 2019 -23.5\n"),
  ]

  expected = """
    column.csv: settled, 1 format fits
      2 timestamps
      fits %b %d %H:%M:%S (month, day): 13 Dec 12:00:00 to 13 Dec 13:00:00

    counts.log: settled, 1 format fits
      3 timestamps
      fits %b %d %H:%M:%S (month, day): 13 Dec 12:00:00 to 13 Dec 14:00:00

    other.log: NO FORMAT FITS
      1 timestamp
      closest: %d %b %H:%M (day, month), which breaks on 1 line
        line 1: 13 Dec 12:00 2019 -23.5
          leaves " 2019" unread
    """

  with_logs(files, () => {
    check_report("logs", expected, saved_as: "number_after_clock", exit_code: 1)
  })
}

test "a reset that shows in a packed clock is caught" with scenarios {
  files: List<(Str, [u8])> = [
    ("logs/columns.csv", "1,190413,130500,4.5\n2,190413,140500,4.1\n"),
    ("logs/reset.log", "20190413 130500 4.5\n20190413 120500 4.1\n"),
  ]

  expected = """
    columns.csv: AMBIGUOUS, 2 formats fit and give different dates, so none is chosen
      2 timestamps
      fits %d%m%y %H%M%S (day, month, year): 19 Apr 2013 13:05:00 to 19 Apr 2013 14:05:00
      fits %y%m%d %H%M%S (year, month, day): 13 Apr 2019 13:05:00 to 13 Apr 2019 14:05:00
      they first differ on line 1: 1,190413,130500,4.5
        %d%m%y %H%M%S gives 19 Apr 2013 13:05:00
        %y%m%d %H%M%S gives 13 Apr 2019 13:05:00

    reset.log: NO FORMAT FITS
      2 timestamps
      closest: %Y%m%d %H%M%S (year, month, day), which breaks on 1 line
        line 2: 20190413 120500 4.1
          time runs backward, to 13 Apr 2019 12:05:00 from 13 Apr 2019 13:05:00 on line 1
    """

  with_logs(files, () => {
    check_report("logs", expected, saved_as: "packed_clock", exit_code: 1)
  })
}

test "six digits after a packed date are a clock only if nine lines in ten have one"
    with scenarios {
  damaged = "20190413,100000,4.5\n20190413,110000,4.5\n20190413,120000,4.5\n20190413,130000,4.5\n"
    + "20190413,1?0000,4.5\n20190413,150000,4.5\n20190413,160000,4.5\n20190413,170000,4.5\n"
    + "20190413,180000,4.5\n20190413,190000,4.5\n"
  files: List<(Str, [u8])> = [
    ("logs/damaged.csv", damaged),
    ("logs/pressure.csv", "20190413,101325\n20190414,101301\n20190415,101287\n20190416,101250\n"),
  ]

  expected = """
    damaged.csv: NO FORMAT FITS
      10 timestamps
      closest: %Y%m%d %H%M%S (year, month, day), which breaks on 1 line
        line 5: 20190413,1?0000,4.5
          doesn't match

    pressure.csv: settled, 1 format fits
      4 timestamps
      fits %Y%m%d (year, month, day): 13 Apr 2019 00:00:00 to 16 Apr 2019 00:00:00
    """

  with_logs(files, () => {
    check_report("logs", expected, saved_as: "nine_in_ten", exit_code: 1)
  })
}

test "a packed clock isn't dropped for what's joined to it" with scenarios {
  files: List<(Str, [u8])> = [
    ("logs/fraction.csv", "20190413 130500.25,5\n"),
    ("logs/offset.csv", "20190413,130500+1200,5\n"),
    ("logs/pm.csv", "20190413 010500PM,5\n"),
    ("logs/pressure.csv", "20190413,101325.5\n20190414,101280.5\n"),
    ("logs/zulu.csv", "20190413 130500Z,5\n20190413 120500Z,5\n"),
  ]

  expected = """
    fraction.csv: NO FORMAT FITS
      1 timestamp
      closest: %Y%m%d %H%M%S (year, month, day), which breaks on 1 line
        line 1: 20190413 130500.25,5
          leaves ".25" unread

    offset.csv: NO FORMAT FITS
      1 timestamp
      closest: %Y%m%d %H%M%S (year, month, day), which breaks on 1 line
        line 1: 20190413,130500+1200,5
          leaves "+1200" unread

    pm.csv: NO FORMAT FITS
      1 timestamp
      closest: %Y%m%d %H%M%S (year, month, day), which breaks on 1 line
        line 1: 20190413 010500PM,5
          leaves "PM" unread

    pressure.csv: settled, 1 format fits
      2 timestamps
      fits %Y%m%d (year, month, day): 13 Apr 2019 00:00:00 to 14 Apr 2019 00:00:00

    zulu.csv: NO FORMAT FITS
      2 timestamps
      closest: %Y%m%d %H%M%S (year, month, day), which breaks on 2 lines
        line 1: 20190413 130500Z,5
          leaves "Z" unread
        line 2: 20190413 120500Z,5
          leaves "Z" unread
    """

  with_logs(files, () => {
    check_report("logs", expected, saved_as: "joined_to_packed_clock", exit_code: 1)
  })
}

test "a depth in the next column isn't taken for an offset" with scenarios {
  files: List<(Str, [u8])> = [
    ("logs/depth.csv", "13/04/2019 12:00,-1200\n13/04/2019 13:00,-1100\n13/04/2019 14:00,-1150\n"),
    ("logs/spaces.log", "13/04/2019 12:00 -1000 4.5\n"),
    ("logs/zone.csv", "13/04/2019 12:00,-0300,4.5\n"),
  ]

  expected = """
    depth.csv: settled, 1 format fits
      3 timestamps
      fits %d/%m/%Y %H:%M (day, month, year): 13 Apr 2019 12:00:00 to 13 Apr 2019 14:00:00

    spaces.log: settled, 1 format fits
      1 timestamp
      fits %d/%m/%Y %H:%M%z (day, month, year): 13 Apr 2019 12:00:00 -10:00 to 13 Apr 2019 12:00:00 -10:00

    zone.csv: settled, 1 format fits
      1 timestamp
      fits %d/%m/%Y %H:%M%z (day, month, year): 13 Apr 2019 12:00:00 -03:00 to 13 Apr 2019 12:00:00 -03:00
    """

  with_logs(files, () => { check_report("logs", expected, saved_as: "depth") })
}
