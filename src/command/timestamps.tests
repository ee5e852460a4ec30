// What belongs to a timestamp, and what's a measurement.
import server/scenarios
import ../main { with_logs }
import ../report
import ./saved_reports { check_report }

test "a measurement in the next column isn't taken for part of the timestamp" {
  (log, fit) = each(
    ("13 Apr,21\n14 Apr,18\n15 Apr,25", "%d %b (day, month): 13 Apr 00:00:00 to 15 Apr 00:00:00"),
    ("Apr 13,5\nApr 14,6", "%b %d (month, day): 13 Apr 00:00:00 to 14 Apr 00:00:00"),
    ("Apr 13,980\nApr 14,1013", "%b %d (month, day): 13 Apr 00:00:00 to 14 Apr 00:00:00"),
    (
      "2019-04-13T12:00Z,-1000\n2019-04-13T13:00Z,-1000",
      "%Y-%m-%dT%H:%M%z (year, month, day): 13 Apr 2019 12:00:00 to 13 Apr 2019 13:00:00",
    ),
  )

  shown = report.on_log(log)
  expect shown.starts_with("settled, 1 format fits\n")
  expect shown.contains("\n  fits {fit}\n")
}

test "a decimal that runs into the clock isn't settled as an offset and a fraction" {
  log = "13/04/2019 12:00:00-11.5\n13/04/2019 13:00:00-12.4"
  shown = report.on_log(log)
  expect shown.starts_with("NO FORMAT FITS\n")
  expect shown.contains("leaves \".5\" unread")
}

test "PM isn't dropped after a comma's fraction, or for how it's spelled" with scenarios {
  files: List<(Str, [u8])> = [
    ("logs/comma.txt", "04/13/2019 01:05:09,250 PM;5\n"),
    ("logs/dots.txt", "04/13/2019 1:05 p. m.;5\n04/14/2019 1:05 p.m;6\n"),
    ("logs/plain.txt", "04/13/2019 12:00:00,900\n"),
  ]

  expected = """
    comma.txt: settled, 1 format fits
      1 timestamp
      fits %m/%d/%Y %I:%M:%S %p (month, day, year): 13 Apr 2019 13:05:09.25 to 13 Apr 2019 13:05:09.25

    dots.txt: NO FORMAT FITS
      2 timestamps
      closest: %m/%d/%Y %H:%M (month, day, year), which breaks on 2 lines
        line 1: 04/13/2019 1:05 p. m.;5
          leaves " p. m." unread
        line 2: 04/14/2019 1:05 p.m;6
          leaves " p.m" unread

    plain.txt: settled, 1 format fits
      1 timestamp
      fits %m/%d/%Y %H:%M:%S (month, day, year): 13 Apr 2019 12:00:00 to 13 Apr 2019 12:00:00
    """

  with_logs(files, () => {
    check_report("logs", expected, saved_as: "am_or_pm", exit_code: 1)
  })
}

test "19: starts a clock, PM after one run of digits is dropped, and New Year is never backward"
    with scenarios {
  files: List<(Str, [u8])> = [
    ("logs/door.log", "13 Apr 19: door open\n"),
    ("logs/run.log", "20190413010500 PM\n"),
    ("logs/zone.log", "31/12 23:30-0200,5\n01/01 00:30+0000,6\n"),
  ]

  expected = """
    door.log: NO FORMAT FITS
      1 timestamp
      tied for closest: %d %b %y (day, month, year), which breaks on 1 line
        line 1: 13 Apr 19: door open
          leaves ":" unread
      tied for closest: %y %b %d (year, month, day), which breaks on 1 line
        line 1: 13 Apr 19: door open
          leaves ":" unread

    run.log: settled, 1 format fits
      1 timestamp
      fits %Y%m%d%H%M%S (year, month, day): 13 Apr 2019 01:05:00 to 13 Apr 2019 01:05:00

    zone.log: settled, 1 format fits
      2 timestamps
      fits %d/%m %H:%M%z (day, month): 31 Dec 23:30:00 -02:00 to 1 Jan 00:30:00
    """

  with_logs(files, () => {
    check_report("logs", expected, saved_as: "limits", exit_code: 1)
  })
}
