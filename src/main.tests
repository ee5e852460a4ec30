// These tests run the real main on a simulated machine, with the real strptime.
import server/scenarios { CommandResult, main_host, run_command }

fn with_logs(files: [(Str, [u8])], scene: fn()) {
  scenarios.run(main, autostart: false, files: files, scene)
}

const hut = "Date,Temp\n11/04/2019 12:00,-21.0\n12/04/2019 12:00,-22.4\n13/04/2019 12:00,-23.5\n"
const mast = "03/04/2019 4.1\n03/05/2019 3.8\n"

test "a settled log shows the line that ruled out each rival" with scenarios {
  expected = """
    hut.csv: settled, 1 format fits
      3 timestamps, and 1 line with none (line 1)
      fits %d/%m/%Y %H:%M (day, month, year): 11 Apr 2019 12:00:00 to 13 Apr 2019 12:00:00
      ruled out by line 4: 13/04/2019 12:00,-23.5
        %m/%d/%Y %H:%M: doesn't match
      ruled out by line 2: 11/04/2019 12:00,-21.0
        %Y/%m/%d %H:%M: doesn't match
        %d/%m/%y %H:%M: doesn't match
        %m/%d/%y %H:%M: doesn't match
        %y/%m/%d %H:%M: doesn't match
        450 formats of other shapes (--all lists them)
    """

  with_logs([("logs/hut.csv", hut)], () => {
    expect run_command("logs") == CommandResult { stdout: "{expected}\n\n" }
  })
}

test "an ambiguous log shows both readings, and chooses neither" with scenarios {
  expected = """
    mast: AMBIGUOUS, 2 formats fit and give different dates, so none is chosen
      2 timestamps
      fits %d/%m/%Y (day, month, year): 3 Apr 2019 00:00:00 to 3 May 2019 00:00:00
      fits %m/%d/%Y (month, day, year): 4 Mar 2019 00:00:00 to 5 Mar 2019 00:00:00
      they first differ on line 1: 03/04/2019 4.1
        %d/%m/%Y gives 3 Apr 2019 00:00:00
        %m/%d/%Y gives 4 Mar 2019 00:00:00
      ruled out by line 1: 03/04/2019 4.1
        %Y/%m/%d: leaves "19" unread
        %d/%m/%y: leaves "19" unread
        %m/%d/%y: leaves "19" unread
        %y/%m/%d: leaves "19" unread
        450 formats of other shapes (--all lists them)
    """

  with_logs([("logs/mast", mast)], () => {
    expect run_command("logs") == CommandResult { exit_code: 1, stdout: "{expected}\n\n" }
  })
}

test "after a clock reset, the closest fit is shown with where it broke" with scenarios {
  expected = """
    buoy: NO FORMAT FITS
      4 timestamps
      closest: %d.%m.%Y (day, month, year), which breaks on 1 line
        line 3: 01.01.2000;-40
          time runs backward, to 1 Jan 2000 00:00:00 from 13 Jul 2019 00:00:00 on line 2
      ruled out by line 2: 13.07.2019;-48
        %m.%d.%Y: doesn't match
    """

  with_logs(
    [("logs/buoy", "12.07.2019;-41\n13.07.2019;-48\n01.01.2000;-40\n02.01.2000;-38")],
    () => {
      result = run_command("logs")
      expect result.exit_code == 1 and result.stdout.starts_with(expected)
    },
  )
}

test "a long list of breaks or of skipped lines is cut short, and says so" {
  section = examine("a", "13/04/2019x\nnote\n".repeat(12), skip: 0, lists_all: false)
  expect section.evidence.contains(
    "12 lines with none (line 2, 4, 6, 8, 10, 12, 14, 16, 18, 20, ...)"
  )
  expect section.evidence.contains(
    "line 19: 13/04/2019x\n      leaves \"x\" unread\n    and 2 more\n"
  )
}

test "--all names every candidate" with scenarios {
  with_logs([("logs/hut.csv", hut)], () => {
    stdout = run_command("--all logs").stdout
    unnamed = formats.candidates.filter(format => not stdout.contains("\n    {format.pattern}: "))
    expect unnamed.map(format => format.pattern) == ["%d/%m/%Y %H:%M"]
  })
}

test "--skip passes over a logger's name" with scenarios {
  with_logs([("logs/a", "AWS-3,2019-03-04,5\n")], () => {
    expect run_command("logs")
      == CommandResult { exit_code: 1, stdout: "a: NO TIMESTAMPS, no line starts with one\n\n" }
    expect run_command("--skip 1 logs").stdout.starts_with("a: settled")
  })
}

fn headlines(stdout: Str) -> List<Text> {
  stdout.lines().filter(line => not line.is_empty() and line[0] != ' ').map(line => "{line}")
}

test "every file is accounted for, and one that can't be read doesn't stop the rest"
    with scenarios {
  files: List<(Str, [u8])> = [
    ("logs/.old/x", hut),
    ("logs/a", hut),
    ("logs/b", ""),
    ("logs/c/d", hut),
  ]

  with_logs(files, () => {
    main_host().edit_disk(disk => { disk.denied = ["logs/a"] })
    result = run_command("logs")
    expect result.exit_code == 2
    expect headlines(result.stdout) == [
      ".old: hidden, so passed over",
      "a: NOT READ, logs/a: access is denied",
      "b: NO TIMESTAMPS, no line starts with one",
      "c/d: settled, 1 format fits",
    ]
  })
}

test "a folder that's missing or has no logs is an error" with scenarios {
  with_logs([("logs/.keep", "")], () => {
    expect run_command("x")
      == CommandResult { exit_code: 2, stderr: "date-detective: \"x\": no such file or folder\n" }
    expect run_command("logs") == CommandResult {
      exit_code: 2,
      stdout: ".keep: hidden, so passed over\n\n",
      stderr: "date-detective: there are no logs in logs\n",
    }
  })
}

test "a damaged log is reported on, and can't send codes to the terminal" (
  position: u16,
  new_byte: u8?,
) {
  var log = copy "n\n1,03/04/19 1:00:00.5 PM\n2,Mon 4 Mar 2019 12:00 +1200 \x1b[2J\n".bytes
  index = Int(position) % log.size
  if new_byte is some(byte) { log[index] = byte } else { log.truncate(index) }
  section = examine("a", log.utf8_lossy(), skip: 0, lists_all: true)
  expect section.evidence.bytes.all(byte => byte >= ' ' or byte == '\n')
}
