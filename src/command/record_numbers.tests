// Logs whose lines start with a record number, or with a date that looks like one.
import server/scenarios
import ../main { with_logs }
import ./saved_reports { check_report }

test "a record number isn't taken for a year" with scenarios {
  files: List<(Str, [u8])> = [
    ("logs/hut.csv", "31,Apr 14 2019 06:00,-23.5\n32,Apr 14 2019 07:00,-23.1\n"),
  ]

  expected = """
    hut.csv: settled, 1 format fits
      2 timestamps
      fits %b %d %Y %H:%M (month, day, year): 14 Apr 2019 06:00:00 to 14 Apr 2019 07:00:00
    """

  with_logs(files, () => {
    check_report("logs", expected, saved_as: "number_before_month")
  })
}

test "a numbered log gets the same report as a plain one" with scenarios {
  files: List<(Str, [u8])> = [
    ("logs/numbered.csv", "No,Time,Temp\n1,13 Apr 2019 12:00,-23.5\n2,14 Apr 2019 12:00,-23.1\n"),
    ("logs/plain.csv", "Time,Temp\n13 Apr 2019 12:00,-23.5\n14 Apr 2019 12:00,-23.1\n"),
  ]

  expected = """
    numbered.csv: settled, 1 format fits
      2 timestamps, and 1 line with none (line 1)
      fits %d %b %Y %H:%M (day, month, year): 13 Apr 2019 12:00:00 to 14 Apr 2019 12:00:00

    plain.csv: settled, 1 format fits
      2 timestamps, and 1 line with none (line 1)
      fits %d %b %Y %H:%M (day, month, year): 13 Apr 2019 12:00:00 to 14 Apr 2019 12:00:00
    """

  with_logs(files, () => {
    check_report("logs", expected, saved_as: "numbered_and_plain")
  })
}

test "a numbered log with no year can be ambiguous" with scenarios {
  files: List<(Str, [u8])> = [("logs/mast.log", "1,03/04 12:00,4.1\n2,03/05 12:00,3.8\n")]

  expected = """
    mast.log: AMBIGUOUS, 2 formats fit and give different dates, so none is chosen
      2 timestamps
      fits %d/%m %H:%M (day, month): 3 Apr 12:00:00 to 3 May 12:00:00
      fits %m/%d %H:%M (month, day): 4 Mar 12:00:00 to 5 Mar 12:00:00
      they first differ on line 1: 1,03/04 12:00,4.1
        %d/%m %H:%M gives 3 Apr 12:00:00
        %m/%d %H:%M gives 4 Mar 12:00:00
    """

  with_logs(files, () => {
    check_report("logs", expected, saved_as: "numbered_with_no_year", exit_code: 1)
  })
}

test "a packed date or Unix time may follow a record number" with scenarios {
  files: List<(Str, [u8])> = [
    ("logs/packed.log", "99998 20190413 12:00 -23.5\n99999 20190413 13:00 -23.1\n"),
    ("logs/unix.log", "1,1551700800,7\n2,1551704400,8\n"),
  ]

  expected = """
    packed.log: settled, 1 format fits
      2 timestamps
      fits %Y%m%d %H:%M (year, month, day): 13 Apr 2019 12:00:00 to 13 Apr 2019 13:00:00

    unix.log: settled, 1 format fits
      2 timestamps
      fits %s (seconds since 1970): 4 Mar 2019 12:00:00 to 4 Mar 2019 13:00:00
    """

  with_logs(files, () => {
    check_report("logs", expected, saved_as: "number_before_digits")
  })
}

test "a month's or a weekday's name may follow a record number" with scenarios {
  files: List<(Str, [u8])> = [
    ("logs/dashes.csv", "99999,Apr-13-2019,5\n100000,Apr-14-2019,6\n"),
    ("logs/reset.txt", "7;Wed Apr 3 13:05:09 2019;-41\n8;Sat Jan 1 00:00:00 2000;-48\n"),
  ]

  expected = """
    dashes.csv: settled, 1 format fits
      2 timestamps
      fits %b-%d-%Y (month, day, year): 13 Apr 2019 00:00:00 to 14 Apr 2019 00:00:00

    reset.txt: NO FORMAT FITS
      2 timestamps
      closest: %a %b %d %H:%M:%S %Y (month, day, year), which breaks on 1 line
        line 2: 8;Sat Jan 1 00:00:00 2000;-48
          time runs backward, to 1 Jan 2000 00:00:00 from 3 Apr 2019 13:05:09 on line 1
    """

  with_logs(files, () => {
    check_report("logs", expected, saved_as: "number_before_name", exit_code: 1)
  })
}

test "a day or a packed date isn't taken for a record number" with scenarios {
  files: List<(Str, [u8])> = [
    ("logs/columns.csv", "13,Apr,2019,5\n14,Apr,2019,6\n"),
    ("logs/counter.csv", "20190413,123456\n20190414,123999\n"),
    ("logs/spaces.txt", "13 Apr 99 2019\n14 Apr 99 2020\n"),
  ]

  expected = """
    columns.csv: settled, 1 format fits
      2 timestamps
      fits %d %b %Y (day, month, year): 13 Apr 2019 00:00:00 to 14 Apr 2019 00:00:00

    counter.csv: settled, 1 format fits
      2 timestamps
      fits %Y%m%d (year, month, day): 13 Apr 2019 00:00:00 to 14 Apr 2019 00:00:00

    spaces.txt: settled, 1 format fits
      2 timestamps
      fits %d %b %y (day, month, year): 13 Apr 1999 00:00:00 to 14 Apr 1999 00:00:00
    """

  with_logs(files, () => { check_report("logs", expected, saved_as: "date_like_number") })
}
