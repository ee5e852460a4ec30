// Logs that have no year, with and without --year.
import server/scenarios { read_file, run_command }
import ../main { list_copies, list_disk, with_logs }
import ./saved_reports { check_report }

test "--year dates a log that has no year, and leaves alone one that has" with scenarios {
  files: List<(Str, [u8])> = [
    ("logs/hut.csv", "31.12.99 23:00;-23,5\n01.01.00 01:00;-24,0\n"),
    ("logs/tide.log", "Date,Height\n12/04 06:00,1.2\n13/04 06:00,1.4\n"),
  ]

  expected = """
    hut.csv: settled, 1 format fits
      2 timestamps
      fits %d.%m.%y %H:%M (day, month, year): 31 Dec 1999 23:00:00 to 1 Jan 2000 01:00:00

    tide.log: settled, 1 format fits
      2 timestamps, and 1 line with none (line 1)
      fits %d/%m %H:%M (day, month): 12 Apr 2019 06:00:00 to 13 Apr 2019 06:00:00
      ruled out by line 3: 13/04 06:00,1.4
        %m/%d %H:%M: doesn't match
    """

  with_logs(files, () => {
    check_report("--year 2019 logs", expected, saved_as: "given_year")
  })
}

test "--year goes up at each New Year" with scenarios {
  files: List<(Str, [u8])> = [
    ("logs/snow.txt", "13 Nov,10.5\n13 Mar,31.5\n13 Sep,80.5\n13 Jan,95.5\n"),
  ]

  expected = """
    snow.txt: settled, 1 format fits
      4 timestamps
      fits %d %b (day, month): 13 Nov 1900 00:00:00 to 13 Jan 1902 00:00:00
    """

  with_logs(files, () => {
    check_report("--year 1900 logs", expected, saved_as: "new_year")
  })
}

test "a step back across New Year is caught, unless its offsets make up for it" with scenarios {
  files: List<(Str, [u8])> = [
    ("logs/back.log", "Dec 31 23:00:00\nJan 1 00:00:05\nDec 31 23:59:58\nJan 1 00:10:00\n"),
    ("logs/long.log", "01/01 00:00\n16/12 00:00\n"),
    ("logs/longer.log", "01/01 00:00\n16/12 00:01\n"),
    ("logs/zone.log", "01/01 00:30+1300\n31/12 23:45+1200\n01/01 00:45+1200\n"),
  ]

  expected = """
    back.log: NO FORMAT FITS
      4 timestamps
      closest: %b %d %H:%M:%S (month, day), which breaks on 1 line
        line 3: Dec 31 23:59:58
          time runs backward, to 31 Dec 23:59:58 from 1 Jan 00:00:05 on line 2

    long.log: settled, 1 format fits
      2 timestamps
      fits %d/%m %H:%M (day, month): 1 Jan 00:00:00 to 16 Dec 00:00:00
      ruled out by line 2: 16/12 00:00
        %m/%d %H:%M: doesn't match

    longer.log: NO FORMAT FITS
      2 timestamps
      closest: %d/%m %H:%M (day, month), which breaks on 1 line
        line 2: 16/12 00:01
          time runs backward, to 16 Dec 00:01:00 from 1 Jan 00:00:00 on line 1
      ruled out by line 2: 16/12 00:01
        %m/%d %H:%M: doesn't match

    zone.log: settled, 1 format fits
      3 timestamps
      fits %d/%m %H:%M%z (day, month): 1 Jan 00:30:00 +13:00 to 1 Jan 00:45:00 +12:00
      ruled out by line 2: 31/12 23:45+1200
        %m/%d %H:%M%z: doesn't match
    """

  with_logs(files, () => {
    check_report("logs", expected, saved_as: "step_back", exit_code: 1)
  })
}

test "--year goes down at a step back across New Year" with scenarios {
  files: List<(Str, [u8])> = [
    ("logs/back.log", "Dec 31 23:00:00\nJan 1 00:00:05\nDec 31 23:59:58\nJan 1 00:10:00\n"),
    ("logs/zone.log", "01/01 00:30+1300,5\n31/12 23:45+1200,6\n01/01 00:45+1200,7\n"),
  ]

  expected = """
    back.log: NO FORMAT FITS
      4 timestamps
      closest: %b %d %H:%M:%S (month, day), which breaks on 1 line
        line 3: Dec 31 23:59:58
          time runs backward, to 31 Dec 2019 23:59:58 from 1 Jan 2020 00:00:05 on line 2

    zone.log: settled, 1 format fits
      3 timestamps
      fits %d/%m %H:%M%z (day, month): 1 Jan 2019 00:30:00 +13:00 to 1 Jan 2019 00:45:00 +12:00
      ruled out by line 2: 31/12 23:45+1200,6
        %m/%d %H:%M%z: doesn't match

    logs copied to dated: 1 of 2
      not copied: back.log (no format fits)
    """

  with_logs(files, () => {
    check_report(
      "--year 2019 --copy-to dated logs",
      expected,
      saved_as: "given_year_step_back",
      exit_code: 1,
    )
    expect list_copies() == ["dated/zone.log"]
    expect read_file("dated/zone.log")
      == "2019-01-01T00:30:00+13:00,01/01 00:30+1300,5\n"
        + "2018-12-31T23:45:00+12:00,31/12 23:45+1200,6\n"
        + "2019-01-01T00:45:00+12:00,01/01 00:45+1200,7\n"
  })
}

test "the dates that a reason quotes have the years from --year" with scenarios {
  files: List<(Str, [u8])> = [
    ("logs/buoy.txt", "30/12 18:00;-41\n20/01 18:00;-48\n01/01 00:00;-40\n01/01 06:00;-39\n"),
  ]

  expected = """
    buoy.txt: NO FORMAT FITS
      4 timestamps
      closest: %d/%m %H:%M (day, month), which breaks on 1 line
        line 3: 01/01 00:00;-40
          time runs backward, to 1 Jan 2022 00:00:00 from 20 Jan 2022 18:00:00 on line 2
    """

  with_logs(files, () => {
    check_report("--year 2021 logs", expected, saved_as: "year_in_reasons", exit_code: 1)
  })
}

test "--year gives no fit with a date that isn't real in that year" with scenarios {
  (year, stamp) = each((2018, "29/02"), (2099, "01/01"))
  expected = """
    a: NO FORMAT FITS
      2 timestamps
      closest: %d/%m (day, month), which breaks on 1 line
        line 2: {stamp}
          isn't a real date and time from 1900 to 2099
    """

  with_logs([("logs/a", "31/12\n{stamp}\n")], () => {
    result = run_command("--year {year} logs")
    expect result.exit_code == 1 and result.stdout.starts_with(expected)
  })
}

test "a --year that isn't a whole number from 1900 to 2099 is refused" with scenarios {
  year = each("19", "1899", "2100", "-2019", "2019.0", "2e3", "MMXIX", "99999999999999999999", "")
  rest = each("logs", "--copy-to dated logs")
  with_logs([("logs/tide.log", "13/04 06:00,1.4\n")], () => {
    result = run_command("--year {year} {rest}")
    expect result.exit_code == 2 and result.stdout == "" and result.stderr.contains("year")
    expect list_disk() == ["logs/tide.log"]
  })
}

test "with --year, a settled log that has no year is copied" with scenarios {
  files: List<(Str, [u8])> = [
    ("logs/mast.log", "03/04 06:00,4.1\n03/05 06:00,5.0\n"),
    (
      "logs/radio.log",
      "When;Volts\nDec 31 23:00:00;12.4\nJan 1 01:00:00;12.3\nbattery low\nJan 2 01:00:00;11.1\n",
    ),
  ]

  expected = """
    mast.log: AMBIGUOUS, 2 formats fit and give different dates, so none is chosen
      2 timestamps
      fits %d/%m %H:%M (day, month): 3 Apr 2018 06:00:00 to 3 May 2018 06:00:00
      fits %m/%d %H:%M (month, day): 4 Mar 2018 06:00:00 to 5 Mar 2018 06:00:00
      they first differ on line 1: 03/04 06:00,4.1
        %d/%m %H:%M gives 3 Apr 2018 06:00:00
        %m/%d %H:%M gives 4 Mar 2018 06:00:00

    radio.log: settled, 1 format fits
      3 timestamps, and 2 lines with none (line 1, 4)
      fits %b %d %H:%M:%S (month, day): 31 Dec 2018 23:00:00 to 2 Jan 2019 01:00:00

    logs copied to dated: 1 of 2
      not copied: mast.log (ambiguous)
    """

  of_copies = """
    radio.log: settled, 1 format fits
      3 timestamps, and 2 lines with none (line 1, 4)
      fits %Y-%m-%dT%H:%M:%S (year, month, day): 31 Dec 2018 23:00:00 to 2 Jan 2019 01:00:00
    """

  with_logs(files, () => {
    check_report(
      "--year 2018 --copy-to dated logs",
      expected,
      saved_as: "given_year_copies",
      exit_code: 1,
    )
    expect list_copies() == ["dated/radio.log"]
    expect read_file("dated/radio.log")
      == "iso_time;When;Volts\n2018-12-31T23:00:00;Dec 31 23:00:00;12.4\n"
        + "2019-01-01T01:00:00;Jan 1 01:00:00;12.3\nNA;battery low\n"
        + "2019-01-02T01:00:00;Jan 2 01:00:00;11.1\n"
    check_report("dated", of_copies, saved_as: "given_year_copies_read_back")
  })
}

test "--year may be the last year that's real" with scenarios {
  files: List<(Str, [u8])> = [("logs/tide.log", "13/04 06:00,1.4\n")]

  expected = """
    tide.log: settled, 1 format fits
      1 timestamp
      fits %d/%m %H:%M (day, month): 13 Apr 2099 06:00:00 to 13 Apr 2099 06:00:00

    logs copied to dated: 1 of 1
    """

  with_logs(files, () => {
    check_report("--year 2099 --copy-to dated logs", expected, saved_as: "last_year")
    expect list_disk() == ["dated/tide.log", "logs/tide.log"]
    expect read_file("dated/tide.log") == "2099-04-13T06:00:00,13/04 06:00,1.4\n"
  })
}

test "the dates from --year have to be real and in order, like a log's own" with scenarios {
  files: List<(Str, [u8])> = [
    ("logs/before.log", "01/01 00:00,5\n31/12 23:59,6\n"),
    ("logs/leap.log", "28/02 06:00,5\n29/02 06:00,6\n01/03 06:00,7\n"),
    ("logs/zone.log", "31/12 23:30-0200,5\n01/01 00:30+0000,6\n"),
  ]

  expected = """
    before.log: NO FORMAT FITS
      2 timestamps
      closest: %d/%m %H:%M (day, month), which breaks on 1 line
        line 2: 31/12 23:59,6
          isn't a real date and time from 1900 to 2099
      ruled out by line 2: 31/12 23:59,6
        %m/%d %H:%M: doesn't match

    leap.log: NO FORMAT FITS
      3 timestamps
      closest: %d/%m %H:%M (day, month), which breaks on 1 line
        line 2: 29/02 06:00,6
          isn't a real date and time from 1900 to 2099

    zone.log: NO FORMAT FITS
      2 timestamps
      closest: %d/%m %H:%M%z (day, month), which breaks on 1 line
        line 2: 01/01 00:30+0000,6
          time runs backward, to 1 Jan 1901 00:30:00 from 31 Dec 1900 23:30:00 -02:00 on line 1
    """

  with_logs(files, () => {
    check_report("--year 1900 logs", expected, saved_as: "first_year", exit_code: 1)
  })
}
