// These tests run the real main on a simulated machine, with the real strptime.
import server/scenarios { CommandResult, main_host, read_file, read_file_bytes, run_command }

pub fn with_logs(files: [(Str, [u8])], scene: fn()) {
  scenarios.run(main, autostart: false, files: files, scene)
}

// The files on the disk, and the empty folders with a slash, apart from the machine's own data/.
pub fn list_disk() -> List<Text> {
  names =
    main_host().edit_disk(disk => disk.files.keys() + disk.folders.keys().map(name => "{name}/"))
  names
    .filter(name => {
      is_filled = name.ends_with("/") and names.count(other => other.starts_with(name)) > 1
      not is_filled and name != "data/"
    })
    .sorted()
}

// All that a run has left outside the folder of logs.
pub fn list_copies() -> List<Text> { list_disk().filter(name => not name.starts_with("logs/")) }

pub const hut =
  "Date,Temp\n11/04/2019 12:00,-21.0\n12/04/2019 12:00,-22.4\n13/04/2019 12:00,-23.5\n"

pub const mast = "03/04/2019 4.1\n03/05/2019 3.8\n"

test "a settled log shows the line that ruled out each rival" with scenarios {
  expected = """
    hut.csv: settled, 1 format fits
      3 timestamps, and 1 line with none (line 1)
      fits %d/%m/%Y %H:%M (day, month, year): 11 Apr 2019 12:00:00 to 13 Apr 2019 12:00:00
      ruled out by line 4: 13/04/2019 12:00,-23.5
        %m/%d/%Y %H:%M: doesn't match
      ruled out by line 2: 11/04/2019 12:00,-21.0
        %Y/%m/%d %H:%M: doesn't match
        %d/%m/%y %H:%M: doesn't match
        %m/%d/%y %H:%M: doesn't match
        %y/%m/%d %H:%M: doesn't match
        460 formats of other shapes (--all lists them)
    """

  with_logs([("logs/hut.csv", hut)], () => {
    expect run_command("logs") == CommandResult { stdout: "{expected}\n\n" }
  })
}

test "an ambiguous log shows both readings, and chooses neither" with scenarios {
  expected = """
    mast: AMBIGUOUS, 2 formats fit and give different dates, so none is chosen
      2 timestamps
      fits %d/%m/%Y (day, month, year): 3 Apr 2019 00:00:00 to 3 May 2019 00:00:00
      fits %m/%d/%Y (month, day, year): 4 Mar 2019 00:00:00 to 5 Mar 2019 00:00:00
      they first differ on line 1: 03/04/2019 4.1
        %d/%m/%Y gives 3 Apr 2019 00:00:00
        %m/%d/%Y gives 4 Mar 2019 00:00:00
      ruled out by line 1: 03/04/2019 4.1
        %Y/%m/%d: leaves "19" unread
        %d/%m/%y: leaves "19" unread
        %m/%d/%y: leaves "19" unread
        %y/%m/%d: leaves "19" unread
        460 formats of other shapes (--all lists them)
    """

  with_logs([("logs/mast", mast)], () => {
    expect run_command("logs") == CommandResult { exit_code: 1, stdout: "{expected}\n\n" }
  })
}

test "after a clock reset, the closest fit is shown with where it broke" with scenarios {
  expected = """
    buoy: NO FORMAT FITS
      4 timestamps
      closest: %d.%m.%Y (day, month, year), which breaks on 1 line
        line 3: 01.01.2000;-40
          time runs backward, to 1 Jan 2000 00:00:00 from 13 Jul 2019 00:00:00 on line 2
      ruled out by line 2: 13.07.2019;-48
        %m.%d.%Y: doesn't match
    """

  with_logs(
    [("logs/buoy", "12.07.2019;-41\n13.07.2019;-48\n01.01.2000;-40\n02.01.2000;-38")],
    () => {
      result = run_command("logs")
      expect result.exit_code == 1 and result.stdout.starts_with(expected)
    },
  )
}

test "formats that agree are all named, and the log is settled" with scenarios {
  expected = """
    a: settled, 2 formats fit and give the same dates
      2 timestamps
      fits %d/%m/%Y (day, month, year): 3 Mar 2019 00:00:00 to 4 Apr 2019 00:00:00
      fits %m/%d/%Y (month, day, year): 3 Mar 2019 00:00:00 to 4 Apr 2019 00:00:00
      ruled out by line 1: 03/03/2019
    """

  with_logs([("logs/a", "03/03/2019\n04/04/2019\n")], () => {
    result = run_command("logs")
    expect result.exit_code == 0 and result.stdout.starts_with(expected)
  })
}

test "a month and a year aren't settled as a day" {
  shown = report.on_log("Mar 2019 12:00 +1200\nApr 2019 12:00 +1200")
  expect shown.starts_with("NO FORMAT FITS\n")
}

test "an offset that no zone has breaks the format" {
  log = "2019-04-13T12:00-0300\n2019-04-13T13:00-9300"
  shown = report.on_log(log)
  expect shown.starts_with("NO FORMAT FITS\n")
  expect shown.contains("line 2: 2019-04-13T13:00-9300\n      isn't a real date and time")
}

test "--all names every candidate" with scenarios {
  with_logs([("logs/hut.csv", hut)], () => {
    stdout = run_command("--all logs").stdout
    unnamed = formats.candidates.filter(format => not stdout.contains("\n    {format.pattern}: "))
    expect unnamed.map(format => format.pattern) == ["%d/%m/%Y %H:%M"]
  })
}

test "--skip passes over a logger's name" with scenarios {
  with_logs([("logs/a", "AWS-3,2019-03-04,5\n")], () => {
    expect run_command("logs")
      == CommandResult { exit_code: 1, stdout: "a: NO TIMESTAMPS, no line starts with one\n\n" }
    expect run_command("--skip 1 logs").stdout.starts_with("a: settled")
  })
}

fn headlines(stdout: Str) -> List<Text> {
  stdout.lines().filter(line => not line.is_empty() and line[0] != ' ').map(line => "{line}")
}

test "every file is accounted for, and one that can't be read doesn't stop the rest"
    with scenarios {
  files: List<(Str, [u8])> = [
    ("logs/.old/x", hut),
    ("logs/a", hut),
    ("logs/b", ""),
    ("logs/c/d", hut),
  ]

  with_logs(files, () => {
    main_host().edit_disk(disk => { disk.denied = ["logs/a"] })
    result = run_command("logs")
    expect result.exit_code == 2
    expect headlines(result.stdout) == [
      ".old: hidden, so passed over",
      "a: NOT READ, logs/a: access is denied",
      "b: NO TIMESTAMPS, no line starts with one",
      "c/d: settled, 1 format fits",
    ]
  })
}

test "a subfolder that can't be listed is reported, and doesn't stop the rest" with scenarios {
  with_logs([("logs/a/x", hut), ("logs/b/.y", hut), ("logs/b/z", hut)], () => {
    main_host().edit_disk(disk => { disk.denied = ["logs/a"] })
    result = run_command("logs")
    expect result.exit_code == 2
    expect headlines(result.stdout) == [
      "a: NOT READ, logs/a: access is denied",
      "b/.y: hidden, so passed over",
      "b/z: settled, 1 format fits",
    ]
  })
}

test "a file's name can't forge a headline" with scenarios {
  with_logs([("logs/a: settled\nb", "")], () => {
    expect headlines(run_command("logs").stdout)
      == ["a: settled\u{fffd}b: NO TIMESTAMPS, no line starts with one"]
  })
}

test "a folder that's missing or has no logs is an error" with scenarios {
  with_logs([("logs/.keep", "")], () => {
    expect run_command("x")
      == CommandResult { exit_code: 2, stderr: "date-detective: \"x\": no such file or folder\n" }
    expect run_command("logs") == CommandResult {
      exit_code: 2,
      stdout: ".keep: hidden, so passed over\n\n",
      stderr: "date-detective: there are no logs in logs\n",
    }
  })
}

// A plain model of the spec, which shares nothing with the program, not even strptime. Its logs
// have lines such as 03/04/2019, with few numbers, so that ties and steps back are common.
table Number  | value: Int {
  two         | 2
  four        | 4
  twelve      | 12
  thirteen    | 13
  twenty_nine | 29
}

data Line { first: Number, second: Number, is_leap_year: Bool }
type Lines = List<Line> where 1 <= it.size <= 5

fn Line.text(self) -> Text {
  "{@first.value.zero_pad(2)}/{@second.value.zero_pad(2)}/{2019 + Int(@is_leap_year)}"
}

// Returns a real date as a number such as 20190403.
fn Line.date(self, is_day_first: Bool) -> Int? {
  (a, b) = (@first.value, @second.value)
  (day, month) = if is_day_first { (a, b) } else { (b, a) }
  if month > 12 or (month == 2 and day == 29 and not @is_leap_year) { return none }
  (2019 + Int(@is_leap_year)) * 10_000 + month * 100 + day
}

fn broken_lines(lines: [Line], is_day_first: Bool) -> List<Int> {
  var broken = List<Int>(), latest = 0
  for index, line in lines {
    date = line.date(is_day_first)
    if (date else -1) < latest { broken.push(index) }
    latest = date else latest
  }

  broken
}

// The indented lines that follow this one in a report.
fn lines_under(stdout: Str, heading: Str) -> Text {
  rest = stdout.cut_text("\n  {heading}").1 else return ""
  lines = rest.lines()[1..]
  lines[..lines.find_where(line => not line.starts_with("    ")) else lines.size].join("\n")
}

test "the command agrees with a plain model on the verdict and the lines it blames" (lines: Lines)
    with scenarios {
  set_time_limit(120s)
  cite = lines.map(line => "{line.text()},5")
  orders = [("%d/%m/%Y", broken_lines(lines, true)), ("%m/%d/%Y", broken_lines(lines, false))]
  fewest = min(orders[0].1.size, orders[1].1.size)
  both_fit = orders.all(order => order.1.is_empty())
  difference = lines.find_where(line => line.first != line.second)
  with_logs([("logs/a", "Date,Temp\n{cite.join("\n")}")], () => {
    result = run_command("--all logs")
    stdout = result.stdout
    if fewest > 0 {
      expect result.exit_code == 1 and stdout.starts_with("a: NO FORMAT FITS\n")
    } else if both_fit and difference is some(at) {
      expect result.exit_code == 1 and stdout.starts_with("a: AMBIGUOUS, 2 formats")
      expect stdout.contains("they first differ on line {at + 2}: {cite[at]}\n")
    } else {
      expect result.exit_code == 0 and stdout.starts_with("a: settled, {1 + Int(both_fit)} format")
    }

    expect stdout.count("\n  fits ") == orders.count(order => order.1.is_empty())
    for (pattern, broken) in orders {
      expect stdout.contains("\n  fits {pattern} (") == broken.is_empty()
      at = broken.first() else continue
      if stdout.cut_text("closest: {pattern} (").1 is some(shown) {
        expect broken.size == fewest
        expect shown.lines().filter(line => line.starts_with("    line "))[..broken.size].join("\n")
          == broken.map(index => "    line {index + 2}: {cite[index]}").join("\n")
      } else {
        // It's a rival only if the other order breaks no more often.
        expect orders.any(other => other.0 != pattern and other.1.size <= broken.size)
        blame = lines_under(stdout, "ruled out by line {at + 2}: {cite[at]}")
        expect blame.contains("    {pattern}: ")
      }
    }
  })
}

// A plain model of --year. Some of these days are 183 or 184 apart, and some 350 or 351.
table Day | logged: Str | iso: Str | in_leap_year: Int {
  jan_1   | "Jan 01"    | "01-01"  | 1
  feb_28  | "Feb 28"    | "02-28"  | 59
  feb_29  | "Feb 29"    | "02-29"  | 60
  jul_2   | "Jul 02"    | "07-02"  | 184
  jul_3   | "Jul 03"    | "07-03"  | 185
  aug_30  | "Aug 30"    | "08-30"  | 243
  dec_16  | "Dec 16"    | "12-16"  | 351
  dec_17  | "Dec 17"    | "12-17"  | 352
  dec_31  | "Dec 31"    | "12-31"  | 366
}

type Days = List<Day> where 1 <= it.size <= 5

fn Day.shown(self, year: Int) -> Text {
  "{@logged[4..].trim_prefix("0")} {@logged[..3]} {year} 00:00:00"
}

test "with --year, the report and the copy agree with a plain model" (days: Days) with scenarios {
  set_time_limit(120s)
  first = each(1900, 2019, 2020, 2098)
  var year = first, copied = "", breaks = List<Text>(), latest: (Int, Day, Int)? = none
  for at, day in days {
    if at > 0 and days[at - 1].in_leap_year - day.in_leap_year > 183 { year += 1 }
    if at > 0 and day.in_leap_year - days[at - 1].in_leap_year > 350 { year -= 1 }
    copied.add("{year}-{day.iso},{day.logged},5\n")
    cite = "    line {at + 1}: {day.logged},5\n      "
    if not 1900 <= year <= 2099 or (day is :feb_29 and (year % 4 != 0 or year == 1900)) {
      breaks.push("{cite}isn't a real date and time from 1900 to 2099\n")
      continue
    }

    if latest is some((was, before, line)) and (was, before.iso) > (year, day.iso) {
      step = "to {day.shown(year)} from {before.shown(was)} on line {line}"
      breaks.push("{cite}time runs backward, {step}\n")
    }

    latest = (year, day, at + 1)
  }

  with_logs([("logs/a", days.map(day => "{day.logged},5\n").join(""))], () => {
    result = run_command("--year {first} --copy-to out logs")
    if breaks.is_empty() {
      span = "{days[0].shown(first)} to {days[days.size - 1].shown(year)}"
      expect result.stdout.contains("\n  fits %b %d (month, day): {span}\n")
      expect result.exit_code == 0 and read_file("out/a") == copied
    } else {
      count = breaks.size.with_noun("line", "lines")
      expect result.stdout.contains(
        "  closest: %b %d (month, day), which breaks on {count}\n{breaks.join("")}"
      )
      expect result.exit_code == 1 and read_file("out/a") is none
    }
  })
}
