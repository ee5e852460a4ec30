// These tests run the real main on a simulated machine, with the real strptime.
import server/scenarios { CommandResult, main_host, read_file, read_file_bytes, run_command }

pub fn with_logs(files: [(Str, [u8])], scene: fn()) {
  scenarios.run(main, autostart: false, files: files, scene)
}

// The files on the disk, and the empty folders with a slash, apart from the machine's own data/.
pub fn list_disk() -> List<Text> {
  names =
    main_host().edit_disk(disk => disk.files.keys() + disk.folders.keys().map(name => "{name}/"))
  names
    .filter(name => {
      is_filled = name.ends_with("/") and names.count(other => other.starts_with(name)) > 1
      not is_filled and name != "data/"
    })
    .sorted()
}

// All that a run has left outside the folder of logs.
pub fn list_copies() -> List<Text> { list_disk().filter(name => not name.starts_with("logs/")) }

pub const hut =
  "Date,Temp\n11/04/2019 12:00,-21.0\n12/04/2019 12:00,-22.4\n13/04/2019 12:00,-23.5\n"

pub const mast = "03/04/2019 4.1\n03/05/2019 3.8\n"

test "a settled log shows the line that ruled out each rival" with scenarios {
  expected = """
    hut.csv: settled, 1 format fits
      3 timestamps, and 1 line with none (line 1)
      fits %d/%m/%Y %H:%M (day, month, year): 11 Apr 2019 12:00:00 to 13 Apr 2019 12:00:00
      ruled out by line 4: 13/04/2019 12:00,-23.5
        %m/%d/%Y %H:%M: doesn't match
      ruled out by line 2: 11/04/2019 12:00,-21.0
        %Y/%m/%d %H:%M: doesn't match
        %d/%m/%y %H:%M: doesn't match
        %m/%d/%y %H:%M: doesn't match
        %y/%m/%d %H:%M: doesn't match
        460 formats of other shapes (--all lists them)
    """

  with_logs([("logs/hut.csv", hut)], () => {
    expect run_command("logs") == CommandResult { stdout: "{expected}\n\n" }
  })
}

test "an ambiguous log shows both readings, and chooses neither" with scenarios {
  expected = """
    mast: AMBIGUOUS, 2 formats fit and give different dates, so none is chosen
      2 timestamps
      fits %d/%m/%Y (day, month, year): 3 Apr 2019 00:00:00 to 3 May 2019 00:00:00
      fits %m/%d/%Y (month, day, year): 4 Mar 2019 00:00:00 to 5 Mar 2019 00:00:00
      they first differ on line 1: 03/04/2019 4.1
        %d/%m/%Y gives 3 Apr 2019 00:00:00
        %m/%d/%Y gives 4 Mar 2019 00:00:00
      ruled out by line 1: 03/04/2019 4.1
        %Y/%m/%d: leaves "19" unread
        %d/%m/%y: leaves "19" unread
        %m/%d/%y: leaves "19" unread
        %y/%m/%d: leaves "19" unread
        460 formats of other shapes (--all lists them)
    """

  with_logs([("logs/mast", mast)], () => {
    expect run_command("logs") == CommandResult { exit_code: 1, stdout: "{expected}\n\n" }
  })
}

test "after a clock reset, the closest fit is shown with where it broke" with scenarios {
  expected = """
    buoy: NO FORMAT FITS
      4 timestamps
      closest: %d.%m.%Y (day, month, year), which breaks on 1 line
        line 3: 01.01.2000;-40
          time runs backward, to 1 Jan 2000 00:00:00 from 13 Jul 2019 00:00:00 on line 2
      ruled out by line 2: 13.07.2019;-48
        %m.%d.%Y: doesn't match
    """

  with_logs(
    [("logs/buoy", "12.07.2019;-41\n13.07.2019;-48\n01.01.2000;-40\n02.01.2000;-38")],
    () => {
      result = run_command("logs")
      expect result.exit_code == 1 and result.stdout.starts_with(expected)
    },
  )
}

test "formats that agree are all named, and the log is settled" with scenarios {
  expected = """
    a: settled, 2 formats fit and give the same dates
      2 timestamps
      fits %d/%m/%Y (day, month, year): 3 Mar 2019 00:00:00 to 4 Apr 2019 00:00:00
      fits %m/%d/%Y (month, day, year): 3 Mar 2019 00:00:00 to 4 Apr 2019 00:00:00
      ruled out by line 1: 03/03/2019
    """

  with_logs([("logs/a", "03/03/2019\n04/04/2019\n")], () => {
    result = run_command("logs")
    expect result.exit_code == 0 and result.stdout.starts_with(expected)
  })
}

test "a month and a year aren't settled as a day" {
  shown = report.on_log("Mar 2019 12:00 +1200\nApr 2019 12:00 +1200")
  expect shown.starts_with("NO FORMAT FITS\n")
}

test "an offset that no zone has breaks the format" {
  log = "2019-04-13T12:00-0300\n2019-04-13T13:00-9300"
  shown = report.on_log(log)
  expect shown.starts_with("NO FORMAT FITS\n")
  expect shown.contains("line 2: 2019-04-13T13:00-9300\n      isn't a real date and time")
}

test "--all names every candidate" with scenarios {
  with_logs([("logs/hut.csv", hut)], () => {
    stdout = run_command("--all logs").stdout
    unnamed = formats.candidates.filter(format => not stdout.contains("\n    {format.pattern}: "))
    expect unnamed.map(format => format.pattern) == ["%d/%m/%Y %H:%M"]
  })
}

test "--skip passes over a logger's name" with scenarios {
  with_logs([("logs/a", "AWS-3,2019-03-04,5\n")], () => {
    expect run_command("logs")
      == CommandResult { exit_code: 1, stdout: "a: NO TIMESTAMPS, no line starts with one\n\n" }
    expect run_command("--skip 1 logs").stdout.starts_with("a: settled")
  })
}

fn headlines(stdout: Str) -> List<Text> {
  stdout.lines().filter(line => not line.is_empty() and line[0] != ' ').map(line => "{line}")
}

test "every file is accounted for, and one that can't be read doesn't stop the rest"
    with scenarios {
  files: List<(Str, [u8])> = [
    ("logs/.old/x", hut),
    ("logs/a", hut),
    ("logs/b", ""),
    ("logs/c/d", hut),
  ]

  with_logs(files, () => {
    main_host().edit_disk(disk => { disk.denied = ["logs/a"] })
    result = run_command("logs")
    expect result.exit_code == 2
    expect headlines(result.stdout) == [
      ".old: hidden, so passed over",
      "a: NOT READ, logs/a: access is denied",
      "b: NO TIMESTAMPS, no line starts with one",
      "c/d: settled, 1 format fits",
    ]
  })
}

test "a subfolder that can't be listed is reported, and doesn't stop the rest" with scenarios {
  with_logs([("logs/a/x", hut), ("logs/b/.y", hut), ("logs/b/z", hut)], () => {
    main_host().edit_disk(disk => { disk.denied = ["logs/a"] })
    result = run_command("logs")
    expect result.exit_code == 2
    expect headlines(result.stdout) == [
      "a: NOT READ, logs/a: access is denied",
      "b/.y: hidden, so passed over",
      "b/z: settled, 1 format fits",
    ]
  })
}

test "a file's name can't forge a headline" with scenarios {
  with_logs([("logs/a: settled\nb", "")], () => {
    expect headlines(run_command("logs").stdout)
      == ["a: settled\u{fffd}b: NO TIMESTAMPS, no line starts with one"]
  })
}

test "a folder that's missing or has no logs is an error" with scenarios {
  with_logs([("logs/.keep", "")], () => {
    expect run_command("x")
      == CommandResult { exit_code: 2, stderr: "date-detective: \"x\": no such file or folder\n" }
    expect run_command("logs") == CommandResult {
      exit_code: 2,
      stdout: ".keep: hidden, so passed over\n\n",
      stderr: "date-detective: there are no logs in logs\n",
    }
  })
}

// A plain model of the spec, which shares nothing with the program, not even strptime. Its logs
// have lines such as 03/04/2019, with few numbers, so that ties and steps back are common.
table Number  | value: Int {
  two         | 2
  four        | 4
  twelve      | 12
  thirteen    | 13
  twenty_nine | 29
}

data Line { first: Number, second: Number, is_leap_year: Bool }
type Lines = List<Line> where 1 <= it.size <= 5

fn Line.text(self) -> Text {
  "{@first.value.zero_pad(2)}/{@second.value.zero_pad(2)}/{2019 + Int(@is_leap_year)}"
}

// Returns a real date as a number such as 20190403.
fn Line.date(self, is_day_first: Bool) -> Int? {
  (a, b) = (@first.value, @second.value)
  (day, month) = if is_day_first { (a, b) } else { (b, a) }
  if month > 12 or (month == 2 and day == 29 and not @is_leap_year) { return none }
  (2019 + Int(@is_leap_year)) * 10_000 + month * 100 + day
}

fn broken_lines(lines: [Line], is_day_first: Bool) -> List<Int> {
  var broken = List<Int>(), latest = 0
  for index, line in lines {
    date = line.date(is_day_first)
    if (date else -1) < latest { broken.push(index) }
    latest = date else latest
  }

  broken
}

// The indented lines that follow this one in a report.
fn lines_under(stdout: Str, heading: Str) -> Text {
  rest = stdout.cut_text("\n  {heading}").1 else return ""
  lines = rest.lines()[1..]
  lines[..lines.find_where(line => not line.starts_with("    ")) else lines.size].join("\n")
}

test "the command agrees with a plain model on the verdict and the lines it blames" (lines: Lines)
    with scenarios {
  set_time_limit(120s)
  cite = lines.map(line => "{line.text()},5")
  orders = [("%d/%m/%Y", broken_lines(lines, true)), ("%m/%d/%Y", broken_lines(lines, false))]
  fewest = min(orders[0].1.size, orders[1].1.size)
  both_fit = orders.all(order => order.1.is_empty())
  difference = lines.find_where(line => line.first != line.second)
  with_logs([("logs/a", "Date,Temp\n{cite.join("\n")}")], () => {
    result = run_command("--all logs")
    stdout = result.stdout
    if fewest > 0 {
      expect result.exit_code == 1 and stdout.starts_with("a: NO FORMAT FITS\n")
    } else if both_fit and difference is some(at) {
      expect result.exit_code == 1 and stdout.starts_with("a: AMBIGUOUS, 2 formats")
      expect stdout.contains("they first differ on line {at + 2}: {cite[at]}\n")
    } else {
      expect result.exit_code == 0 and stdout.starts_with("a: settled, {1 + Int(both_fit)} format")
    }

    expect stdout.count("\n  fits ") == orders.count(order => order.1.is_empty())
    for (pattern, broken) in orders {
      expect stdout.contains("\n  fits {pattern} (") == broken.is_empty()
      at = broken.first() else continue
      if stdout.cut_text("closest: {pattern} (").1 is some(shown) {
        expect broken.size == fewest
        expect shown.lines().filter(line => line.starts_with("    line "))[..broken.size].join("\n")
          == broken.map(index => "    line {index + 2}: {cite[index]}").join("\n")
      } else {
        // It's a rival only if the other order breaks no more often.
        expect orders.any(other => other.0 != pattern and other.1.size <= broken.size)
        blame = lines_under(stdout, "ruled out by line {at + 2}: {cite[at]}")
        expect blame.contains("    {pattern}: ")
      }
    }
  })
}

test "--year dates a log that has no year, and leaves alone one that has" with scenarios {
  files: List<(Str, [u8])> = [
    ("logs/hut.csv", "31.12.99 23:00;-23,5\n01.01.00 01:00;-24,0\n"),
    ("logs/tide.log", "Date,Height\n12/04 06:00,1.2\n13/04 06:00,1.4\n"),
  ]

  expected = """
    hut.csv: settled, 1 format fits
      2 timestamps
      fits %d.%m.%y %H:%M (day, month, year): 31 Dec 1999 23:00:00 to 1 Jan 2000 01:00:00
      ruled out by line 1: 31.12.99 23:00;-23,5
        %d.%m.%Y %H:%M: isn't a real date and time from 1900 to 2099
        %m.%d.%Y %H:%M: doesn't match
        %Y.%m.%d %H:%M: doesn't match
        %m.%d.%y %H:%M: doesn't match
        %y.%m.%d %H:%M: doesn't match
        460 formats of other shapes (--all lists them)

    tide.log: settled, 1 format fits
      2 timestamps, and 1 line with none (line 1)
      fits %d/%m %H:%M (day, month): 12 Apr 2019 06:00:00 to 13 Apr 2019 06:00:00
      ruled out by line 3: 13/04 06:00,1.4
        %m/%d %H:%M: doesn't match
      ruled out by line 2: 12/04 06:00,1.2
        464 formats of other shapes (--all lists them)
    """

  with_logs(files, () => {
    expect run_command("--year 2019 logs") == CommandResult { stdout: "{expected}\n\n" }
  })
}

test "--year goes up at each New Year" with scenarios {
  files: List<(Str, [u8])> = [
    ("logs/snow.txt", "13 Nov,10.5\n13 Mar,31.5\n13 Sep,80.5\n13 Jan,95.5\n"),
  ]

  expected = """
    snow.txt: settled, 1 format fits
      4 timestamps
      fits %d %b (day, month): 13 Nov 1900 00:00:00 to 13 Jan 1902 00:00:00
      ruled out by line 1: 13 Nov,10.5
        %b %d: doesn't match
        464 formats of other shapes (--all lists them)
    """

  with_logs(files, () => {
    expect run_command("--year 1900 logs") == CommandResult { stdout: "{expected}\n\n" }
  })
}

test "--year is in the reasons too" with scenarios {
  files: List<(Str, [u8])> = [
    ("logs/buoy.txt", "30/12 18:00;-41\n20/01 18:00;-48\n01/01 00:00;-40\n01/01 06:00;-39\n"),
  ]

  expected = """
    buoy.txt: NO FORMAT FITS
      4 timestamps
      closest: %d/%m %H:%M (day, month), which breaks on 1 line
        line 3: 01/01 00:00;-40
          time runs backward, to 1 Jan 2022 00:00:00 from 20 Jan 2022 18:00:00 on line 2
      ruled out by line 1: 30/12 18:00;-41
        %m/%d %H:%M: doesn't match
        464 formats of other shapes (--all lists them)
    """

  with_logs(files, () => {
    expect run_command("--year 2021 logs")
      == CommandResult { exit_code: 1, stdout: "{expected}\n\n" }
  })
}

test "--year gives no fit with a date that isn't real in that year" with scenarios {
  (year, stamp) = each((2018, "29/02"), (2099, "01/01"))
  expected = """
    a: NO FORMAT FITS
      2 timestamps
      closest: %d/%m (day, month), which breaks on 1 line
        line 2: {stamp}
          isn't a real date and time from 1900 to 2099
    """

  with_logs([("logs/a", "31/12\n{stamp}\n")], () => {
    result = run_command("--year {year} logs")
    expect result.exit_code == 1 and result.stdout.starts_with(expected)
  })
}

test "a --year that isn't a whole number from 1900 to 2099 is refused" with scenarios {
  year = each("19", "1899", "2100", "-2019", "2019.0", "2e3", "MMXIX", "99999999999999999999", "")
  rest = each("logs", "--copy-to dated logs")
  with_logs([("logs/tide.log", "13/04 06:00,1.4\n")], () => {
    result = run_command("--year {year} {rest}")
    expect result.exit_code == 2 and result.stdout == "" and result.stderr.contains("year")
    expect list_disk() == ["logs/tide.log"]
  })
}

test "with --year, a settled log that has no year is copied" with scenarios {
  files: List<(Str, [u8])> = [
    ("logs/mast.log", "03/04 06:00,4.1\n03/05 06:00,5.0\n"),
    (
      "logs/radio.log",
      "When;Volts\nDec 31 23:00:00;12.4\nJan 1 01:00:00;12.3\nbattery low\nJan 2 01:00:00;11.1\n",
    ),
  ]

  expected = """
    mast.log: AMBIGUOUS, 2 formats fit and give different dates, so none is chosen
      2 timestamps
      fits %d/%m %H:%M (day, month): 3 Apr 2018 06:00:00 to 3 May 2018 06:00:00
      fits %m/%d %H:%M (month, day): 4 Mar 2018 06:00:00 to 5 Mar 2018 06:00:00
      they first differ on line 1: 03/04 06:00,4.1
        %d/%m %H:%M gives 3 Apr 2018 06:00:00
        %m/%d %H:%M gives 4 Mar 2018 06:00:00
      ruled out by line 1: 03/04 06:00,4.1
        464 formats of other shapes (--all lists them)

    radio.log: settled, 1 format fits
      3 timestamps, and 2 lines with none (line 1, 4)
      fits %b %d %H:%M:%S (month, day): 31 Dec 2018 23:00:00 to 2 Jan 2019 01:00:00
      ruled out by line 2: Dec 31 23:00:00;12.4
        %d %b %H:%M:%S: doesn't match
        464 formats of other shapes (--all lists them)

    logs copied to dated: 1 of 2
      not copied: mast.log (ambiguous)
    """

  of_copies = """
    radio.log: settled, 1 format fits
      3 timestamps, and 2 lines with none (line 1, 4)
      fits %Y-%m-%dT%H:%M:%S (year, month, day): 31 Dec 2018 23:00:00 to 2 Jan 2019 01:00:00
      ruled out by line 2: 2018-12-31T23:00:00;Dec 31 23:00:00;12.4
        %d-%m-%YT%H:%M:%S: doesn't match
        %m-%d-%YT%H:%M:%S: doesn't match
        %d-%m-%yT%H:%M:%S: doesn't match
        %m-%d-%yT%H:%M:%S: doesn't match
        %y-%m-%dT%H:%M:%S: doesn't match
        460 formats of other shapes (--all lists them)
    """

  with_logs(files, () => {
    expect run_command("--year 2018 --copy-to dated logs")
      == CommandResult { exit_code: 1, stdout: "{expected}\n" }
    expect list_copies() == ["dated/radio.log"]
    expect read_file("dated/radio.log")
      == "iso_time;When;Volts\n2018-12-31T23:00:00;Dec 31 23:00:00;12.4\n"
        + "2019-01-01T01:00:00;Jan 1 01:00:00;12.3\nNA;battery low\n"
        + "2019-01-02T01:00:00;Jan 2 01:00:00;11.1\n"
    expect run_command("dated") == CommandResult { stdout: "{of_copies}\n\n" }
  })
}

test "--year may be the last year that's real" with scenarios {
  expected = """
    tide.log: settled, 1 format fits
      1 timestamp
      fits %d/%m %H:%M (day, month): 13 Apr 2099 06:00:00 to 13 Apr 2099 06:00:00
      ruled out by line 1: 13/04 06:00,1.4
        %m/%d %H:%M: doesn't match
        464 formats of other shapes (--all lists them)

    logs copied to dated: 1 of 1
    """

  with_logs([("logs/tide.log", "13/04 06:00,1.4\n")], () => {
    expect run_command("--year 2099 --copy-to dated logs")
      == CommandResult { stdout: "{expected}\n" }
    expect list_disk() == ["dated/tide.log", "logs/tide.log"]
    expect read_file("dated/tide.log") == "2099-04-13T06:00:00,13/04 06:00,1.4\n"
  })
}

// A plain model of --year. Some of these days are 183 or 184 apart, and some 350 or 351.
table Day | logged: Str | iso: Str | in_leap_year: Int {
  jan_1   | "Jan 01"    | "01-01"  | 1
  feb_28  | "Feb 28"    | "02-28"  | 59
  feb_29  | "Feb 29"    | "02-29"  | 60
  jul_2   | "Jul 02"    | "07-02"  | 184
  jul_3   | "Jul 03"    | "07-03"  | 185
  aug_30  | "Aug 30"    | "08-30"  | 243
  dec_16  | "Dec 16"    | "12-16"  | 351
  dec_17  | "Dec 17"    | "12-17"  | 352
  dec_31  | "Dec 31"    | "12-31"  | 366
}

type Days = List<Day> where 1 <= it.size <= 5

fn Day.shown(self, year: Int) -> Text {
  "{@logged[4..].trim_prefix("0")} {@logged[..3]} {year} 00:00:00"
}

test "with --year, the report and the copy agree with a plain model" (days: Days) with scenarios {
  set_time_limit(120s)
  first = each(1900, 2019, 2020, 2098)
  var year = first, copied = "", breaks = List<Text>(), latest: (Int, Day, Int)? = none
  for at, day in days {
    if at > 0 and days[at - 1].in_leap_year - day.in_leap_year > 183 { year += 1 }
    if at > 0 and day.in_leap_year - days[at - 1].in_leap_year > 350 { year -= 1 }
    copied.add("{year}-{day.iso},{day.logged},5\n")
    cite = "    line {at + 1}: {day.logged},5\n      "
    if not 1900 <= year <= 2099 or (day is :feb_29 and (year % 4 != 0 or year == 1900)) {
      breaks.push("{cite}isn't a real date and time from 1900 to 2099\n")
      continue
    }

    if latest is some((was, before, line)) and (was, before.iso) > (year, day.iso) {
      step = "to {day.shown(year)} from {before.shown(was)} on line {line}"
      breaks.push("{cite}time runs backward, {step}\n")
    }

    latest = (year, day, at + 1)
  }

  with_logs([("logs/a", days.map(day => "{day.logged},5\n").join(""))], () => {
    result = run_command("--year {first} --copy-to out logs")
    if breaks.is_empty() {
      span = "{days[0].shown(first)} to {days[days.size - 1].shown(year)}"
      expect result.stdout.contains("\n  fits %b %d (month, day): {span}\n")
      expect result.exit_code == 0 and read_file("out/a") == copied
    } else {
      count = breaks.size.with_noun("line", "lines")
      expect result.stdout.contains(
        "  closest: %b %d (month, day), which breaks on {count}\n{breaks.join("")}"
      )
      expect result.exit_code == 1 and read_file("out/a") is none
    }
  })
}

test "a step back across New Year is caught, unless its offsets make up for it" with scenarios {
  files: List<(Str, [u8])> = [
    ("logs/back.log", "Dec 31 23:00:00\nJan 1 00:00:05\nDec 31 23:59:58\nJan 1 00:10:00\n"),
    ("logs/long.log", "01/01 00:00\n16/12 00:00\n"),
    ("logs/longer.log", "01/01 00:00\n16/12 00:01\n"),
    ("logs/zone.log", "01/01 00:30+1300\n31/12 23:45+1200\n01/01 00:45+1200\n"),
  ]

  expected = """
    back.log: NO FORMAT FITS
      4 timestamps
      closest: %b %d %H:%M:%S (month, day), which breaks on 1 line
        line 3: Dec 31 23:59:58
          time runs backward, to 31 Dec 23:59:58 from 1 Jan 00:00:05 on line 2
      ruled out by line 1: Dec 31 23:00:00
        %d %b %H:%M:%S: doesn't match
        464 formats of other shapes (--all lists them)

    long.log: settled, 1 format fits
      2 timestamps
      fits %d/%m %H:%M (day, month): 1 Jan 00:00:00 to 16 Dec 00:00:00
      ruled out by line 2: 16/12 00:00
        %m/%d %H:%M: doesn't match
      ruled out by line 1: 01/01 00:00
        464 formats of other shapes (--all lists them)

    longer.log: NO FORMAT FITS
      2 timestamps
      closest: %d/%m %H:%M (day, month), which breaks on 1 line
        line 2: 16/12 00:01
          time runs backward, to 16 Dec 00:01:00 from 1 Jan 00:00:00 on line 1
      ruled out by line 2: 16/12 00:01
        %m/%d %H:%M: doesn't match
      ruled out by line 1: 01/01 00:00
        464 formats of other shapes (--all lists them)

    zone.log: settled, 1 format fits
      3 timestamps
      fits %d/%m %H:%M%z (day, month): 1 Jan 00:30:00 +13:00 to 1 Jan 00:45:00 +12:00
      ruled out by line 2: 31/12 23:45+1200
        %m/%d %H:%M%z: doesn't match
      ruled out by line 1: 01/01 00:30+1300
        464 formats of other shapes (--all lists them)
    """

  with_logs(files, () => {
    expect run_command("logs") == CommandResult { exit_code: 1, stdout: "{expected}\n\n" }
  })
}

test "--year goes down at a step back across New Year" with scenarios {
  files: List<(Str, [u8])> = [
    ("logs/back.log", "Dec 31 23:00:00\nJan 1 00:00:05\nDec 31 23:59:58\nJan 1 00:10:00\n"),
    ("logs/zone.log", "01/01 00:30+1300,5\n31/12 23:45+1200,6\n01/01 00:45+1200,7\n"),
  ]

  expected = """
    back.log: NO FORMAT FITS
      4 timestamps
      closest: %b %d %H:%M:%S (month, day), which breaks on 1 line
        line 3: Dec 31 23:59:58
          time runs backward, to 31 Dec 2019 23:59:58 from 1 Jan 2020 00:00:05 on line 2
      ruled out by line 1: Dec 31 23:00:00
        %d %b %H:%M:%S: doesn't match
        464 formats of other shapes (--all lists them)

    zone.log: settled, 1 format fits
      3 timestamps
      fits %d/%m %H:%M%z (day, month): 1 Jan 2019 00:30:00 +13:00 to 1 Jan 2019 00:45:00 +12:00
      ruled out by line 2: 31/12 23:45+1200,6
        %m/%d %H:%M%z: doesn't match
      ruled out by line 1: 01/01 00:30+1300,5
        464 formats of other shapes (--all lists them)

    logs copied to dated: 1 of 2
      not copied: back.log (no format fits)
    """

  with_logs(files, () => {
    expect run_command("--year 2019 --copy-to dated logs")
      == CommandResult { exit_code: 1, stdout: "{expected}\n" }
    expect list_copies() == ["dated/zone.log"]
    expect read_file("dated/zone.log")
      == "2019-01-01T00:30:00+13:00,01/01 00:30+1300,5\n"
        + "2018-12-31T23:45:00+12:00,31/12 23:45+1200,6\n"
        + "2019-01-01T00:45:00+12:00,01/01 00:45+1200,7\n"
  })
}
