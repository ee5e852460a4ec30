// A last line that has no ending, and may be cut off.
import server/scenarios
import ../main { with_logs }
import ./saved_reports { check_report }

test "a last line that's cut off is left out, and listed" with scenarios {
  files: List<(Str, [u8])> = [
    ("logs/daily.csv", "11/04/19,5\n12/04/19,6\n13/04/1"),
    ("logs/seconds.csv", "9,13/04/2019 14:00:00,4\n10,13/04/2019 14:00:3"),
  ]

  expected = """
    daily.csv: AMBIGUOUS, 3 formats fit and give different dates, so none is chosen
      2 timestamps, and 1 line with none (line 3)
      fits %d/%m/%y (day, month, year): 11 Apr 2019 00:00:00 to 12 Apr 2019 00:00:00
      fits %m/%d/%y (month, day, year): 4 Nov 2019 00:00:00 to 4 Dec 2019 00:00:00
      fits %y/%m/%d (year, month, day): 19 Apr 2011 00:00:00 to 19 Apr 2012 00:00:00
      they first differ on line 1: 11/04/19,5
        %d/%m/%y gives 11 Apr 2019 00:00:00
        %m/%d/%y gives 4 Nov 2019 00:00:00
        %y/%m/%d gives 19 Apr 2011 00:00:00

    seconds.csv: settled, 1 format fits
      1 timestamp, and 1 line with none (line 2)
      fits %d/%m/%Y %H:%M:%S (day, month, year): 13 Apr 2019 14:00:00 to 13 Apr 2019 14:00:00
    """

  with_logs(files, () => {
    check_report("logs", expected, saved_as: "cut_off", exit_code: 1)
  })
}

test "a last line that has its ending, or a whole timestamp, is tried" with scenarios {
  files: List<(Str, [u8])> = [
    ("logs/ended.csv", "13/04/2019 14:00,4\n13/04/2019 15:00,4\n13/04/2019\n"),
    ("logs/whole.csv", "12/04/2019 12:00,-23.5\n13/04/2019 12:00"),
  ]

  expected = """
    ended.csv: NO FORMAT FITS
      3 timestamps
      closest: %d/%m/%Y %H:%M (day, month, year), which breaks on 1 line
        line 3: 13/04/2019
          doesn't match

    whole.csv: settled, 1 format fits
      2 timestamps
      fits %d/%m/%Y %H:%M (day, month, year): 12 Apr 2019 12:00:00 to 13 Apr 2019 12:00:00
      ruled out by line 2: 13/04/2019 12:00
        %m/%d/%Y %H:%M: doesn't match
    """

  with_logs(files, () => {
    check_report("logs", expected, saved_as: "not_cut_off", exit_code: 1)
  })
}

test "a cut is told from a whole line after skipped words, a fraction or a padded day"
    with scenarios {
  files: List<(Str, [u8])> = [
    (
      "logs/cut.log",
      "AWS3: 04/13/2019 01:05:09,250 PM: 5\nAWS3: 04/13/2019 01:05:09.750 PM: 6\nAWS3: 04/13/2019 01:05:10,250 P",
    ),
    ("logs/whole.log", "AWS3:north Dec  9 12:00:00 2019: 5\nAWS3:north Dec 10 12:00:00 2019"),
  ]

  expected = """
    cut.log: settled, 1 format fits
      2 timestamps, and 1 line with none (line 3)
      fits %m/%d/%Y %I:%M:%S %p (month, day, year): 13 Apr 2019 13:05:09.25 to 13 Apr 2019 13:05:09.75

    whole.log: settled, 1 format fits
      2 timestamps
      fits %b %d %H:%M:%S %Y (month, day, year): 9 Dec 2019 12:00:00 to 10 Dec 2019 12:00:00
    """

  with_logs(files, () => {
    check_report("--skip 1 logs", expected, saved_as: "cut_after_skipped_words")
  })
}
