// A date and a clock in one run of digits, which may have hour 24, or look like Unix time.
import server/scenarios { read_file }
import ../main { list_copies, with_logs }
import ./saved_reports { check_report }

test "a packed date and hour isn't settled as Unix time" with scenarios {
  files: List<(Str, [u8])> = [
    ("logs/hourly.csv", "2019040312,-23.5\n2019040313,-23.1\n"),
    ("logs/unix.log", "1551700800 7\n1551704400 8\n"),
  ]

  expected = """
    hourly.csv: AMBIGUOUS, 2 formats fit and give different dates, so none is chosen
      2 timestamps
      fits %Y%m%d%H (year, month, day): 3 Apr 2019 12:00:00 to 3 Apr 2019 13:00:00
      fits %s (seconds since 1970): 24 Dec 2033 12:31:52 to 24 Dec 2033 12:31:53
      they first differ on line 1: 2019040312,-23.5
        %Y%m%d%H gives 3 Apr 2019 12:00:00
        %s gives 24 Dec 2033 12:31:52

    unix.log: settled, 1 format fits
      2 timestamps
      fits %s (seconds since 1970): 4 Mar 2019 12:00:00 to 4 Mar 2019 13:00:00
    """

  with_logs(files, () => {
    check_report("logs", expected, saved_as: "hour_or_unix_time", exit_code: 1)
  })
}

test "a packed date and hour may be day first" with scenarios {
  files: List<(Str, [u8])> = [
    ("logs/dayfirst.csv", "3003201923,-23.5\n3103201900,-23.1\n0104201900,-22.8\n"),
  ]

  expected = """
    dayfirst.csv: AMBIGUOUS, 2 formats fit and give different dates, so none is chosen
      3 timestamps
      fits %d%m%Y%H (day, month, year): 30 Mar 2019 23:00:00 to 1 Apr 2019 00:00:00
      fits %d%m%y%H%M (day, month, year): 30 Mar 2020 19:23:00 to 1 Apr 2020 19:00:00
      they first differ on line 1: 3003201923,-23.5
        %d%m%Y%H gives 30 Mar 2019 23:00:00
        %d%m%y%H%M gives 30 Mar 2020 19:23:00
      ruled out by line 3: 0104201900,-22.8
        %y%m%d%H%M: time runs backward, to 20 Apr 2001 19:00:00 from 20 Mar 2031 19:00:00 on line 2
        %s: time runs backward, to 21 Apr 1973 00:58:20 from 2 May 2068 16:31:40 on line 2
    """

  with_logs(files, () => {
    check_report("logs", expected, saved_as: "day_first_hour", exit_code: 1)
  })
}

test "a packed log that writes midnight as hour 24 isn't settled as Unix time" with scenarios {
  files: List<(Str, [u8])> = [
    ("logs/hourly.csv", "2019041323,5\n2019041324,5\n2019041401,5\n"),
    ("logs/short.csv", "1904132300,5\n1904132400,5\n1904140100,5\n"),
  ]

  expected = """
    hourly.csv: AMBIGUOUS, 2 formats fit and give different dates, so none is chosen
      3 timestamps
      fits %Y%m%d%H (year, month, day): 13 Apr 2019 23:00:00 to 14 Apr 2019 01:00:00
      fits %s (seconds since 1970): 24 Dec 2033 12:48:43 to 24 Dec 2033 12:50:01
      they first differ on line 1: 2019041323,5
        %Y%m%d%H gives 13 Apr 2019 23:00:00
        %s gives 24 Dec 2033 12:48:43

    short.csv: AMBIGUOUS, 3 formats fit and give different dates, so none is chosen
      3 timestamps
      fits %d%m%y%H%M (day, month, year): 19 Apr 2013 23:00:00 to 19 Apr 2014 01:00:00
      fits %y%m%d%H%M (year, month, day): 13 Apr 2019 23:00:00 to 14 Apr 2019 01:00:00
      fits %s (seconds since 1970): 4 May 2030 13:38:20 to 4 May 2030 15:48:20
      they first differ on line 1: 1904132300,5
        %d%m%y%H%M gives 19 Apr 2013 23:00:00
        %y%m%d%H%M gives 13 Apr 2019 23:00:00
        %s gives 4 May 2030 13:38:20
    """

  with_logs(files, () => {
    check_report("logs", expected, saved_as: "hour_24_or_unix_time", exit_code: 1)
  })
}

test "hour 24 is copied as the next day, if it's on the hour and in one run of digits"
    with scenarios {
  files: List<(Str, [u8])> = [
    ("logs/april.csv", "20190430230000,5\n20190431240000,5\n"),
    ("logs/aws.csv", "20191231230000,5\n20191231240000,6\n20200101010000,7\n"),
    ("logs/late.csv", "20190413230000,5\n20190413240001,5\n"),
    ("logs/plain.csv", "2019-04-13 23:00,5\n2019-04-13 24:00,5\n"),
    ("logs/unix.csv", "1601012400,5\n1601016000,6\n"),
  ]

  expected = """
    april.csv: NO FORMAT FITS
      2 timestamps
      closest: %Y%m%d%H%M%S (year, month, day), which breaks on 1 line
        line 2: 20190431240000,5
          isn't a real date and time from 1900 to 2099

    aws.csv: settled, 1 format fits
      3 timestamps
      fits %Y%m%d%H%M%S (year, month, day): 31 Dec 2019 23:00:00 to 1 Jan 2020 01:00:00

    late.csv: NO FORMAT FITS
      2 timestamps
      closest: %Y%m%d%H%M%S (year, month, day), which breaks on 1 line
        line 2: 20190413240001,5
          doesn't match

    plain.csv: NO FORMAT FITS
      2 timestamps
      closest: %Y-%m-%d %H:%M (year, month, day), which breaks on 1 line
        line 2: 2019-04-13 24:00,5
          doesn't match

    unix.csv: settled, 1 format fits
      2 timestamps
      fits %s (seconds since 1970): 25 Sep 2020 05:40:00 to 25 Sep 2020 06:40:00
      ruled out by line 2: 1601016000,6
        %d%m%y%H%M: leaves "0" unread
        %y%m%d%H%M: leaves "0" unread

    logs copied to dated: 2 of 5
      not copied: april.csv (no format fits)
      not copied: late.csv (no format fits)
      not copied: plain.csv (no format fits)
    """

  with_logs(files, () => {
    check_report("--copy-to dated logs", expected, saved_as: "hour_24", exit_code: 1)
    expect list_copies() == ["dated/aws.csv", "dated/unix.csv"]
    expect read_file("dated/aws.csv")
      == "2019-12-31T23:00:00,20191231230000,5\n2020-01-01T00:00:00,20191231240000,6\n"
        + "2020-01-01T01:00:00,20200101010000,7\n"
    expect read_file("dated/unix.csv")
      == "2020-09-25T05:40:00+00:00,1601012400,5\n2020-09-25T06:40:00+00:00,1601016000,6\n"
  })
}
