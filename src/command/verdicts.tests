// Each verdict, with its evidence. The first tests are about the rivals too, so they spell them
// out.
import server/scenarios { CommandResult, run_command }
import ../formats
import ../main { hut, mast, with_logs }
import ../report
import ./saved_reports { check_report }

test "a settled log shows the line that ruled out each rival" with scenarios {
  expected = """
    hut.csv: settled, 1 format fits
      3 timestamps, and 1 line with none (line 1)
      fits %d/%m/%Y %H:%M (day, month, year): 11 Apr 2019 12:00:00 to 13 Apr 2019 12:00:00
      ruled out by line 4: 13/04/2019 12:00,-23.5
        %m/%d/%Y %H:%M: doesn't match
      ruled out by line 2: 11/04/2019 12:00,-21.0
        %Y/%m/%d %H:%M: doesn't match
        %d/%m/%y %H:%M: doesn't match
        %m/%d/%y %H:%M: doesn't match
        %y/%m/%d %H:%M: doesn't match
        460 formats of other shapes (--all lists them)
    """

  with_logs([("logs/hut.csv", hut)], () => {
    expect run_command("logs") == CommandResult { stdout: "{expected}\n\n" }
  })
}

test "formats that agree are all named, and the log is settled" with scenarios {
  expected = """
    a: settled, 2 formats fit and give the same dates
      2 timestamps
      fits %d/%m/%Y (day, month, year): 3 Mar 2019 00:00:00 to 4 Apr 2019 00:00:00
      fits %m/%d/%Y (month, day, year): 3 Mar 2019 00:00:00 to 4 Apr 2019 00:00:00
      ruled out by line 1: 03/03/2019
    """

  with_logs([("logs/a", "03/03/2019\n04/04/2019\n")], () => {
    result = run_command("logs")
    expect result.exit_code == 0 and result.stdout.starts_with(expected)
  })
}

test "an ambiguous log shows both readings, and chooses neither" with scenarios {
  expected = """
    mast: AMBIGUOUS, 2 formats fit and give different dates, so none is chosen
      2 timestamps
      fits %d/%m/%Y (day, month, year): 3 Apr 2019 00:00:00 to 3 May 2019 00:00:00
      fits %m/%d/%Y (month, day, year): 4 Mar 2019 00:00:00 to 5 Mar 2019 00:00:00
      they first differ on line 1: 03/04/2019 4.1
        %d/%m/%Y gives 3 Apr 2019 00:00:00
        %m/%d/%Y gives 4 Mar 2019 00:00:00
      ruled out by line 1: 03/04/2019 4.1
        %Y/%m/%d: leaves "19" unread
        %d/%m/%y: leaves "19" unread
        %m/%d/%y: leaves "19" unread
        %y/%m/%d: leaves "19" unread
        460 formats of other shapes (--all lists them)
    """

  with_logs([("logs/mast", mast)], () => {
    expect run_command("logs") == CommandResult { exit_code: 1, stdout: "{expected}\n\n" }
  })
}

test "after a clock reset, the closest fit is shown with where it broke" with scenarios {
  expected = """
    buoy: NO FORMAT FITS
      4 timestamps
      closest: %d.%m.%Y (day, month, year), which breaks on 1 line
        line 3: 01.01.2000;-40
          time runs backward, to 1 Jan 2000 00:00:00 from 13 Jul 2019 00:00:00 on line 2
      ruled out by line 2: 13.07.2019;-48
        %m.%d.%Y: doesn't match
    """

  with_logs(
    [("logs/buoy", "12.07.2019;-41\n13.07.2019;-48\n01.01.2000;-40\n02.01.2000;-38")],
    () => {
      result = run_command("logs")
      expect result.exit_code == 1 and result.stdout.starts_with(expected)
    },
  )
}

test "a month and a year aren't settled as a day" {
  shown = report.on_log("Mar 2019 12:00 +1200\nApr 2019 12:00 +1200")
  expect shown.starts_with("NO FORMAT FITS\n")
}

test "an offset that no zone has breaks the format" {
  log = "2019-04-13T12:00-0300\n2019-04-13T13:00-9300"
  shown = report.on_log(log)
  expect shown.starts_with("NO FORMAT FITS\n")
  expect shown.contains("line 2: 2019-04-13T13:00-9300\n      isn't a real date and time")
}

test "--all names every candidate" with scenarios {
  with_logs([("logs/hut.csv", hut)], () => {
    stdout = run_command("--all logs").stdout
    unnamed = formats.candidates.filter(format => not stdout.contains("\n    {format.pattern}: "))
    expect unnamed.map(format => format.pattern) == ["%d/%m/%Y %H:%M"]
  })
}

test "--all gives each rival its own reason" with scenarios {
  files: List<(Str, [u8])> = [("logs/hut.csv", "12/04/2019 12:00,-22.4\n13/04/2019 12:00,-23.5\n")]

  expected = """
    hut.csv: settled, 1 format fits
      2 timestamps
      fits %d/%m/%Y %H:%M (day, month, year): 12 Apr 2019 12:00:00 to 13 Apr 2019 12:00:00
      ruled out by line 2: 13/04/2019 12:00,-23.5
        %m/%d/%Y %H:%M: doesn't match
    """

  with_logs(files, () => { check_report("--all logs", expected, saved_as: "all") })
}

test "a folder may have formats that agree, none that comes close, and a tie" with scenarios {
  files: List<(Str, [u8])> = [
    ("logs/agree.csv", "03/03/2019,5\n04/04/2019,6\n"),
    ("logs/door.csv", "2,door open\n3,door shut\n"),
    ("logs/tied.csv", "03/04/2019,5\n13/04/2019,6\n04/14/2019,7\n"),
  ]

  expected = """
    agree.csv: settled, 2 formats fit and give the same dates
      2 timestamps
      fits %d/%m/%Y (day, month, year): 3 Mar 2019 00:00:00 to 4 Apr 2019 00:00:00
      fits %m/%d/%Y (month, day, year): 3 Mar 2019 00:00:00 to 4 Apr 2019 00:00:00

    door.csv: NO FORMAT FITS
      2 timestamps
      no format comes close, since none matches any timestamp

    tied.csv: NO FORMAT FITS
      3 timestamps
      tied for closest: %d/%m/%Y (day, month, year), which breaks on 1 line
        line 3: 04/14/2019,7
          doesn't match
      tied for closest: %m/%d/%Y (month, day, year), which breaks on 1 line
        line 2: 13/04/2019,6
          doesn't match
    """

  with_logs(files, () => {
    check_report("logs", expected, saved_as: "agree_none_and_tie", exit_code: 1)
  })
}

test "a report shows ten breaks, ten skipped lines and 120 bytes of a line" with scenarios {
  many = List.filled_by(12, at => "{13 + at}/04/2019x,5\niced\n").join("")
  wide = "13/04/2019{"\t-23.5".repeat(21)}\n"
  files: List<(Str, [u8])> = [("logs/many.csv", many), ("logs/wide.tsv", wide)]

  expected = """
    many.csv: NO FORMAT FITS
      12 timestamps, and 12 lines with none (line 2, 4, 6, 8, 10, 12, 14, 16, 18, 20, ...)
      closest: %d/%m/%Y (day, month, year), which breaks on 12 lines
        line 1: 13/04/2019x,5
          leaves "x" unread
        line 3: 14/04/2019x,5
          leaves "x" unread
        line 5: 15/04/2019x,5
          leaves "x" unread
        line 7: 16/04/2019x,5
          leaves "x" unread
        line 9: 17/04/2019x,5
          leaves "x" unread
        line 11: 18/04/2019x,5
          leaves "x" unread
        line 13: 19/04/2019x,5
          leaves "x" unread
        line 15: 20/04/2019x,5
          leaves "x" unread
        line 17: 21/04/2019x,5
          leaves "x" unread
        line 19: 22/04/2019x,5
          leaves "x" unread
        and 2 more

    wide.tsv: settled, 1 format fits
      1 timestamp
      fits %d/%m/%Y (day, month, year): 13 Apr 2019 00:00:00 to 13 Apr 2019 00:00:00
    """

  with_logs(files, () => {
    check_report("logs", expected, saved_as: "long_lists", exit_code: 1)
  })
}
