// A dash or a colon between the words of a line.
import server/scenarios { read_file }
import ../main { list_copies, with_logs }
import ./saved_reports { check_report }

test "a reset that shows in a clock after a dash is caught" with scenarios {
  files: List<(Str, [u8])> = [
    ("logs/daily.log", "13/04/2019 - 4.5\n14/04/2019 - 4.1\n"),
    ("logs/healthy.log", "1 13 Apr 2019 - 12:00 4.5\n2 13 Apr 2019 - 13:00 4.1\n"),
    ("logs/reset.log", "13/04/2019 - 12:00,4.5\n13/04/2019 - 11:00,4.1\n"),
  ]

  expected = """
    daily.log: settled, 1 format fits
      2 timestamps
      fits %d/%m/%Y (day, month, year): 13 Apr 2019 00:00:00 to 14 Apr 2019 00:00:00

    healthy.log: settled, 1 format fits
      2 timestamps
      fits %d %b %Y %H:%M (day, month, year): 13 Apr 2019 12:00:00 to 13 Apr 2019 13:00:00

    reset.log: NO FORMAT FITS
      2 timestamps
      closest: %d/%m/%Y %H:%M (day, month, year), which breaks on 1 line
        line 2: 13/04/2019 - 11:00,4.1
          time runs backward, to 13 Apr 2019 11:00:00 from 13 Apr 2019 12:00:00 on line 1
    """

  with_logs(files, () => {
    check_report("logs", expected, saved_as: "dash", exit_code: 1)
  })
}

test "a colon after a timestamp hides neither its year nor its PM" with scenarios {
  files: List<(Str, [u8])> = [
    ("logs/depth.log", "1: 13/04/2019 12:00: -1200\n2: 13/04/2019 13:00: -1100\n"),
    ("logs/door.log", "Apr 13 2019 1:05 PM: door open\nApr 13 2019 2:05 PM:\n"),
    ("logs/hour.log", "13/04/2019 12: 5\n"),
    ("logs/reset.log", "Dec 13 12:00:00 2019: door open\nJan 1 00:00:00 2000: door shut\n"),
  ]

  expected = """
    depth.log: settled, 1 format fits
      2 timestamps
      fits %d/%m/%Y %H:%M (day, month, year): 13 Apr 2019 12:00:00 to 13 Apr 2019 13:00:00

    door.log: settled, 1 format fits
      2 timestamps
      fits %b %d %Y %I:%M %p (month, day, year): 13 Apr 2019 13:05:00 to 13 Apr 2019 14:05:00

    hour.log: NO FORMAT FITS
      1 timestamp
      closest: %d/%m/%Y (day, month, year), which breaks on 1 line
        line 1: 13/04/2019 12: 5
          leaves " 12:" unread

    reset.log: NO FORMAT FITS
      2 timestamps
      closest: %b %d %H:%M:%S %Y (month, day, year), which breaks on 1 line
        line 2: Jan 1 00:00:00 2000: door shut
          time runs backward, to 1 Jan 2000 00:00:00 from 13 Dec 2019 12:00:00 on line 1

    logs copied to dated: 2 of 4
      not copied: hour.log (no format fits)
      not copied: reset.log (no format fits)
    """

  with_logs(files, () => {
    check_report("--year 2015 --copy-to dated logs", expected, saved_as: "colon", exit_code: 1)
    expect list_copies() == ["dated/depth.log", "dated/door.log"]
    expect read_file("dated/depth.log")
      == "2019-04-13T12:00:00 1: 13/04/2019 12:00: -1200\n"
        + "2019-04-13T13:00:00 2: 13/04/2019 13:00: -1100\n"
    expect read_file("dated/door.log")
      == "2019-04-13T13:05:00 Apr 13 2019 1:05 PM: door open\n"
        + "2019-04-13T14:05:00 Apr 13 2019 2:05 PM:\n"
  })
}
