import time
import ./columns { Column }
import ./readings
import ./report

fn find(text: Str, candidates: [Format] = formats.candidates) -> Finding {
  investigate(candidates, logs.parse(text).records, batch: 2)
}

fn Finding.patterns(self) -> List<Text> { @leaders.map(trial => trial.format.pattern) }

fn Finding.first_break(self, pattern: Str) -> trials.Break {
  rival = @rivals.first_where(trial => trial.format.pattern == pattern) else panic("not a rival")
  rival.breaks[0]
}

test "a day past the twelfth settles the order" {
  finding = find("11/04/2019\n12/04/2019\n13/04/2019")
  expect finding.verdict == :settled and finding.patterns() == ["%d/%m/%Y"]
  expect finding.first_break("%m/%d/%Y") == trials.Break { index: 2, fault: :no_match }
}

test "time running backward settles the order" {
  finding = find("03/04/2019\n03/05/2019\n04/01/2019")
  expect finding.verdict == :settled and finding.patterns() == ["%m/%d/%Y"]
  expect finding.first_break("%d/%m/%Y") is trials.Break { index: 2, fault: :backward(_, _) }
}

test "formats that give different dates are both named, however late they part" {
  finding = find("03/03/2019\n03/03/2019\n03/03/2019\n03/04/2019")
  expect finding.verdict == :ambiguous(3) and finding.patterns() == ["%d/%m/%Y", "%m/%d/%Y"]
}

test "formats that give the same dates settle it" {
  finding = find("03/03/2019\n04/04/2019")
  expect finding.verdict == :settled and finding.patterns() == ["%d/%m/%Y", "%m/%d/%Y"]
}

test "a two-digit year may be first, even if the other two orders agree" {
  finding = find("03/03/19")
  expect finding.verdict == :ambiguous(0)
  expect finding.patterns() == ["%d/%m/%y", "%m/%d/%y", "%y/%m/%d"]
}

test "two-digit years cross 2000" { expect find("31/12/99\n01/01/00").patterns() == ["%d/%m/%y"] }

test "New Year doesn't rule out a format that has no year" {
  expect find("01/12 06:00\n02/01 06:00").verdict == :ambiguous(0)
}

test "nothing fits after a clock reset" { expect find("13/04/2019\n01/01/2000").verdict == :no_fit }

// Writes a time as a logger would, without the C library.
fn write(pattern: Str, moment: Moment) -> Text {
  date = time.date(moment)
  clock = time.time_of_day(moment)
  var text = copy pattern
  for (directive, value) in [
    ("%Y", "{date.year}"),
    ("%y", (date.year % 100).zero_pad(2)),
    ("%m", date.month.zero_pad(2)),
    ("%b", "{time.month_names[date.month - 1][..3]}"),
    ("%d", date.day.zero_pad(2)),
    ("%a", "{["Mon", "Tue", "Wed", "Thu", "Fri", "Sat", "Sun"][date.weekday() - 1]}"),
    ("%H", clock.hour.zero_pad(2)),
    ("%I", "{(clock.hour + 11) % 12 + 1}"),
    ("%p", if clock.hour < 12 { "AM" } else { "PM" }),
    ("%M", clock.minute.zero_pad(2)),
    ("%S", clock.second.zero_pad(2)),
    ("%z", "+0000"),
    ("%s", moment.seconds().zero_pad(10)),
  ] {
    text = text.replace(directive, value)
  }

  text
}

fn write_log(pattern: Str, moments: [Moment]) -> Text {
  moments.map(moment => "{write(pattern, moment)},-23.5\n").join("")
}

fn moment_of(reading: readings.Reading) -> Moment {
  minutes = (reading.date.day_number() * 24 + reading.hour) * 60 + reading.minute
  Moment.from_seconds((minutes - reading.offset_minutes) * 60 + reading.second)
}

// Tries every candidate on a healthy logger's log, and returns the formats that fit. Its own has to
// be one, with the dates that it meant, and any other has to be able to write the very same log.
fn check_healthy_log(format: Format, moments: [Moment]) -> List<Format> {
  text = write_log(format.pattern, moments)
  finding = investigate(formats.candidates, logs.parse(text).records)
  own = finding.leaders.first_where(trial => trial.format == format)
    else panic("{format.pattern} is ruled out by {text}")
  expect own.stands()
  expect own.readings.map(reading => (reading.date.month, reading.date.day))
    == moments.map(moment => (time.date(moment).month, time.date(moment).day))
  for fit in finding.leaders {
    expect write_log(fit.format.pattern, fit.readings.map(reading => moment_of(reading))) == text
  }

  finding.leaders.map(fit => fit.format)
}

const start = 1_577_750_400  // 31 December 2019

test "every candidate is recognized among all the others, and few fit another family's log" {
  set_time_limit(120s)
  moments = [0, 45_296, 90_000, 5_184_000].map(seconds => Moment.from_seconds(start + seconds))
  var strangers = List<Text>()
  for format in formats.candidates {
    for fit in check_healthy_log(format, moments) {
      if fit.family != format.family { strangers.push("{fit.pattern} fits {format.pattern}") }
    }
  }

  // Ten digits may be Unix time, as README.md says.
  expect strangers == ["%s fits %Y%m%d%H", "%s fits %y%m%d%H%M"]
}

test "a healthy logger's own format is never ruled out" (pick: u16, day: u8, gaps: [u16; 5]) {
  set_time_limit(120s)
  var seconds = start + Int(day) * 4 * 86_400, moments = List<Moment>()
  for gap in gaps {
    seconds += Int(gap) * 61
    moments.push(Moment.from_seconds(seconds))
  }

  _ = check_healthy_log(formats.candidates[Int(pick) % formats.candidates.size], moments)
}

test "no candidate reads its own timestamp once a space is lost, wherever the offset is" {
  offset = each("%z", " %z")
  var misread = List<Text>()
  for format in formats.candidates {
    parts = format.pattern.split(' ').list()
    for at in 1..parts.size {
      pattern = "{parts[..at].join(" ")}{parts[at..].join(" ")}".replace("%z", offset)
      stamp = write(pattern, Moment.from_seconds(start + 45_296))
      record = Record { number: 1, line: stamp, stamp }
      if investigate([format], [record]).verdict is not :no_fit { misread.push(stamp) }
    }
  }

  expect misread == []
}

test "a candidate reads a fraction just after its seconds, and after no other field" {
  offset = each("Z", "-11", "+01:00", " +01:00")
  var misjudged = List<Text>()
  for format in formats.candidates {
    pattern = format.pattern
    for at in 2..=pattern.size {
      if pattern[at - 2] != '%' { continue }
      dotted = "{pattern[..at]}.5{pattern[at..]}".replace("%z", offset)
      line = write(dotted, Moment.from_seconds(start + 45_296))
      records = logs.parse(line).records
      fits = records.size > 0 and investigate([format], records).verdict is :settled
      if fits != pattern[..at].ends_with(":%S") { misjudged.push(line) }
    }
  }

  expect misjudged == []
}

// These patterns don't come from the candidates, since it's a missing one that does the harm: its
// digits may fit another format, which then has no rival.
test "a log of packed dates fits with its own times, whichever field it stops at" (
  day: u16,
  gaps: [u16; 3],
) {
  set_time_limit(120s)
  date = each("%d%m%Y", "%m%d%Y", "%Y%m%d")
  (clock, step) = each(("", 86_400), ("%H", 3600), ("%H%M", 60), ("%H%M%S", 1))
  var seconds = Int(day) % 47_000 * 86_400, text = "", meant = List<Text>()  // from 1970 on
  for gap in gaps {
    seconds += Int(gap) % 100 * step
    moment = Moment.from_seconds(seconds)
    text.add("{write("{date}{clock}", moment)},-23.5\n")
    meant.push(write("%d %b %Y %H:%M:%S", moment).trim_prefix("0"))
  }

  finding = find(text)
  shown = finding.leaders.map(trial => trial.readings.map(reading => "{reading}"))
  expect shown.has(meant)
  expect (finding.verdict is :settled) == shown.all(times => times == meant)
}

// Writes a time as a logger would whose days end at hour 24.
fn write_with_hour_24(pattern: Str, moment: Moment) -> Text {
  if moment.seconds() % 86_400 != 0 { return write(pattern, moment) }
  write(pattern.replace("%H", "24"), moment - 24h)
}

test "midnight as hour 24 gives the same dates in one run of digits, and has no fit elsewhere" (
  day: u16,
) {
  set_time_limit(120s)

  // 1 January 2000, 1 March 2019, 29 February and 1 March 2020, and any day from 1970 to 2068.
  for days in [10_957, 17_956, 18_321, 18_322, Int(day) % 36_000] {
    moments = [-3600, 0, 0, 3600].map(seconds => Moment.from_seconds(days * 86_400 + seconds))
    for format in formats.candidates.filter(candidate => candidate.pattern.contains("%H")) {
      pattern = format.pattern
      text = moments.map(moment => "{write_with_hour_24(pattern, moment)},-23.5\n").join("")
      finding = find(text, [format])
      if write(pattern, moments[0]).bytes.all(byte => byte.is_digit()) {
        expect finding.leaders[0].readings.map(reading => moment_of(reading)) == moments
      } else {
        expect finding.verdict == :no_fit
      }
    }
  }
}

table Unit | seconds: Int {
  second   | 1
  minute   | 60
  hour     | 3600
  day      | 86_400
  month    | 31 * 86_400
  year     | 365 * 86_400
}

// A step may be backward, and often changes just one field.
data Step { count: i8, unit: Unit }

fn walk(steps: [Step]) -> List<Moment> {
  var seconds = start + 45_296
  var moments: List<Moment> = [Moment.from_seconds(seconds)]
  for step in steps {
    seconds += Int(step.count) % 10 * step.unit.seconds
    moments.push(Moment.from_seconds(seconds))
  }

  moments
}

// A logger writes these times as `written` says. Its format is `pattern`, which has to make of them
// just what's made of 2019-04-13 13:05:00. No fit may leave out anything that the logger wrote.
fn check_like_iso(written: Str, pattern: Str, moments: [Moment]) {
  iso = "%Y-%m-%d %H:%M:%S"
  expected = find(write_log(iso, moments), formats.candidates.filter(one => one.pattern == iso))
  finding = find(write_log(written, moments))
  for fit in finding.leaders.filter(leader => leader.stands()) {
    expect write_log(fit.format.pattern, fit.readings.map(reading => moment_of(reading)))
      == write_log(pattern, moments)
  }

  own = (finding.leaders + finding.rivals).first_where(trial => trial.format.pattern == pattern)
    else panic("{pattern} isn't a candidate")
  expect own.readings == expected.leaders[0].readings
  expect own.breaks.first() == expected.leaders[0].breaks.first()
}

test "a year after the clock is judged like one before it, whichever field steps back" (
  steps: [Step; 3],
) {
  pattern = "%b %d %H:%M:%S %Y"
  check_like_iso(each(pattern, "%b,%d,%H:%M:%S  %Y"), pattern, walk(steps))
}

test "a packed clock is judged like any other, whichever field steps back" (
  joint: Joint,
  steps: [Step; 3],
) {
  set_time_limit(120s)
  date = each("%d%m%Y", "%m%d%Y", "%Y%m%d", "%d%m%y", "%m%d%y", "%y%m%d")
  check_like_iso("{date}{joint.text}%H%M%S", "{date} %H%M%S", walk(steps))
}

test "a packed clock is kept whole, with any fraction, AM or PM, and zone joined to it" (
  seconds: u32,
  fraction: u32,
  joint: Joint,
) {
  for pattern in ["%d%m%Y %H%M%S", "%y%m%d %H%M%S"] {
    for digits in ["", ".{fraction}"] {
      for half in ["", "%p", "pm", "a.m."] {
        for zone in ["", "Z", "+12", "-1000", "+0545", "-03:30"] {
          stamp = write("{pattern}{digits}{half}{zone}", Moment.from_seconds(seconds))
          line = "{stamp.replace(" ", joint.text)},5\n"
          expect logs.parse(line).records[0].stamp == stamp

          // It counts toward nine in ten, so the other line's clock is kept too.
          expect logs.parse("{line}190413 130500\n").records[1].stamp == "190413 130500"
        }
      }
    }
  }
}

test "a clock after a dash is judged like any other, whichever field steps back" (
  steps: [Step; 3],
) {
  set_time_limit(120s)
  date = each("%d/%m/%Y", "%y.%m.%d", "%Y%m%d", "%d %b %Y")
  check_like_iso("{date} - %H:%M:%S", "{date} %H:%M:%S", walk(steps))
}

test "a 12-hour clock is read as its logger meant, or else has no fit, however it's written" (
  seconds: u32,
  millis: u8,
) {
  set_time_limit(120s)
  moment = Moment.from_seconds(seconds / 2)  // from 1970 to 2038
  fraction = Int(millis).zero_pad(3)
  candidates = formats.candidates.filter(format => format.pattern.starts_with("%Y%m%d "))
  for clock in [
    "%I:%M:%S",
    "%I:%M:%S.{fraction}",
    "%I:%M:%S,{fraction}",
    "%I.%M.%S",
    "%I.%M.%S,{fraction}",
    "01%M%S",
    "01%M%S,{fraction}",
  ] {
    for spelling in ["?m", "?.m.", "?.m", "?. m."] {
      lower = spelling.replace("?", if time.time_of_day(moment).hour < 12 { "a" } else { "p" })
      for rest in [" {lower}", "  {lower.upper_ascii()};5", " {lower}: door"] {
        finding = find("{write("%Y%m%d {clock}", moment)}{rest}", candidates)
        if spelling == "?m" and clock.has(':') {
          expect finding.verdict == :settled
          reading = finding.leaders[0].readings[0]
          expect moment_of(reading) == moment
          expect reading.nanos == if clock.ends_with("%S") { 0 } else { Int(millis) * 1_000_000 }
        } else {
          expect finding.verdict == :no_fit
        }
      }
    }
  }
}

test "no candidate with a day, a month's name and a clock drops a year that follows them" {
  var dropped = List<Text>()
  for format in formats.candidates {
    pattern = format.pattern
    is_named = pattern.starts_with("%b %d ") or pattern.starts_with("%d %b ")
    if format.order.has_year or not is_named { continue }
    line = write("{pattern} %Y", Moment.from_seconds(start))
    if not logs.parse(line).records[0].stamp.ends_with(" 2019") { dropped.push(line) }
  }

  expect dropped == []
}

// Other ways to write the same format, as changes to its pattern.
type Spelling = usual | unpadded | full_names | west | fraction

fn respell(format: Format, spelling: Spelling) -> Text {
  pattern = format.pattern
  match spelling {
    :usual => pattern
    :unpadded if format.digits is not none => pattern  // A packed date needs all of its digits.
    :unpadded => pattern.replace("%d", "3").replace("%m", "4")
    :full_names => pattern.replace("%b", "APRIL").replace("%a", "Wednesday")
    :west => pattern.replace("%z", "-03:30")
    :fraction => pattern.replace(":%S", ":%S.25")
  }
}

// What comes between a record number and its timestamp.
table Joint | text: Str | is_column_break: Bool {
  comma     | ","       | true
  semicolon | "; "      | true
  tab       | "\t"      | true
  bar       | " | "     | true
  quoted    | ",\""     | true
  space     | " "       | false
  bracket   | " ["      | false
}

// README.md's two limits, which are worked out here from the format and not from the line.
fn may_be_numbered(format: Format, number: Int, joint: Joint) -> Bool {
  pattern = format.pattern
  if pattern.starts_with("%b ") { return joint.is_column_break }
  if number <= 99_999 or pattern.contains("%b") { return true }
  looks_like_clock = pattern is "%d.%m.%y" | "%m.%d.%y" | "%y.%m.%d" and "{number}".size is 6 | 8
  format.digits is none and format.order.has_year and not looks_like_clock
}

test "every candidate's timestamp is the same after a record number" {
  number = each(1, 31, 2019, 99_999, 190_304, 1_000_000, 20_190_413, 1_551_700_800)
  spelling = each(Spelling.all)
  var lost = List<Text>()
  for format in formats.candidates {
    line = "{write(respell(format, spelling), Moment.from_seconds(start))},-23.5"
    plain = logs.parse(line).records[0]
    for joint in Joint.all.filter(joint => may_be_numbered(format, number, joint)) {
      numbered = "{number}{joint.text}{line}"
      record = logs.parse(numbered).records[0]
      if (record.stamp, record.nanos) != (plain.stamp, plain.nanos) { lost.push(numbered) }
    }
  }

  expect lost == []
}

// README.md's limits on a measurement, which are worked out here from the format and not the line.
fn may_be_measured(format: Format, gap: Str, value: Int) -> Bool {
  pattern = format.pattern
  if pattern == "%b %d" and gap == ", " and "{value}".size is 2 | 4 and value > 0 { return false }
  if pattern is "%d %b" | "%b %d" { return not 1900 <= value <= 2099 }
  if gap != "] " { return true }  // Every other gap has a comma, a semicolon, a tab or a bar.
  looks_like_offset = 1000 <= -value <= 1400 and -value % 100 is 0 | 30 | 45
  has_clock = pattern.contains(":") or pattern.ends_with("%H.%M.%S") or pattern.ends_with(" %H%M%S")
  not (looks_like_offset and has_clock and not pattern.ends_with("%z"))
}

test "every candidate's timestamp is the same whatever is measured in the next column" (
  drawn: i16,
) {
  var changed = List<Text>()
  for format in formats.candidates {
    stamp = write(format.pattern, Moment.from_seconds(start))
    for gap in [",", ", ", ";", "\t", " | ", "\",\"", "] "] {
      for value in [Int(drawn), drawn % 100, drawn % 15 * 100, -1000, -1245, -1400] {
        if not may_be_measured(format, gap, value) { continue }
        line = "{stamp}{gap}{value}{gap}7"
        if logs.parse(line).records[0].stamp != stamp { changed.push(line) }
      }
    }
  }

  expect changed == []
}

// A gap may be negative, so some of these logs have no fit.
test "numbering a log changes nothing in its report but the lines that it quotes" (
  pick: u16,
  first_number: u32,
  joint: Joint,
  gaps: [i16; 3],
) {
  format = formats.candidates[Int(pick) % formats.candidates.size]
  var seconds = start, plain = "Time,Temp\n", numbered = "No,Time,Temp\n"
  var prefixes = List<Text>()
  for index, gap in gaps {
    seconds += Int(gap) * 61
    number = Int(first_number) + index
    prefix = if may_be_numbered(format, number, joint) { "{number}{joint.text}" } else { "" }
    line = "{write(format.pattern, Moment.from_seconds(seconds))},-23.5\n"
    plain.add(line)
    numbered.add("{prefix}{line}")
    prefixes.push(prefix.replace("\t", " "))
  }

  var expected = report.on_log(plain, lists_all: true)
  for index, prefix in prefixes {
    for lead in ["by line", "differ on line", "  line"] {
      expected = expected.replace("{lead} {index + 2}: ", "{lead} {index + 2}: {prefix}")
    }
  }

  expect report.on_log(numbered, lists_all: true) == expected
}

// A clock also helps to tell a long record number from a date, and a year from a measurement.
test "every candidate's timestamp is the same with a dash before its clock" {
  number = each("", "7,", "190304,")
  dash = each(" - ", "  -   ")
  var changed = List<Text>()
  for format in formats.candidates {
    pattern = format.pattern
    at = pattern.bytes.find_bytes(" %H:") else pattern.bytes.find_bytes(" %I:") else continue
    for date in ["{pattern[..at]}", pattern[..at].replace(" %y", ",%y")] {
      plain = write("{number}{date}{pattern[at..]},-23.5", Moment.from_seconds(start))
      dashed = write("{number}{date}{dash}{pattern[at + 1..]},-23.5", Moment.from_seconds(start))
      if logs.parse(dashed).records[0].stamp != logs.parse(plain).records[0].stamp {
        changed.push(dashed)
      }
    }
  }

  expect changed == []
}

// All that a log's verdict and dates depend on.
fn timestamps(logbook: logs.Logbook) -> List<(Int, Text, Int)> {
  logbook.records.map(record => (record.number, record.stamp, Int(record.nanos)))
}

// Cuts a log's second line at each of its bytes, and returns the logs that are misjudged. A line
// that lacks any of its timestamp has to be skipped, and one that has it all has to be tried.
fn misjudged_cuts(number: Str, first: Str, second: Str) -> List<Text> {
  head = "{number}{first},-23.5\n"
  line = "{number}{second},-2"
  without = timestamps(logs.parse(head))
  whole = timestamps(logs.parse("{head}{line}\n"))
  var misjudged = List<Text>()
  for size in 1..=line.size {
    text = "{head}{line[..size]}"
    logbook = logs.parse(text)
    is_right = if size < number.size + second.size {
      timestamps(logbook) == without and logbook.skipped == [2]
    } else {
      timestamps(logbook) == whole and logbook.skipped == []
    }

    if not is_right { misjudged.push(text) }
  }

  misjudged
}

test "cutting any candidate's last timestamp short is the same as leaving its line out" {
  set_time_limit(120s)
  number = each(none, 31, 99_999, 190_304, 1_551_700_800)
  var misjudged = List<Text>()
  for format in formats.candidates {
    if number is some(value) and not may_be_numbered(format, value, :comma) { continue }
    stamp = write(format.pattern, Moment.from_seconds(start))
    misjudged.append(misjudged_cuts(number.map(value => "{value},") else "", stamp, stamp))
  }

  expect misjudged == []
}

test "so is cutting one that has a fraction, a dash, a colon, a separate offset or padding" {
  (first, second) = each(
    ("13/04/2019 12:00:00.25", "13/04/2019 12:00:00.75"),
    ("2019-04-13T12:00:00.25Z", "2019-04-13T12:00:00.75Z"),
    ("04/13/2019 01:05:09,250 PM", "04/13/2019 01:05:09,750 PM"),
    ("04/13/2019 01:05:09.250 PM", "04/13/2019 01:05:09,750 PM"),
    ("04/13/2019 1:05 p. m.", "04/13/2019 2:05 p. m."),
    ("13.04.19 - 12:00", "13.04.19 - 13:00"),
    ("13.04.19 - 12:00", "13.04.19 13:00"),
    ("13/04/2019 12:00 +1200", "13/04/2019 13:00 +1200"),
    ("13/04/2019,12:00,-03:30", "13/04/2019,13:00,-03:30"),
    ("Dec  9 12:00:00 2019", "Dec 10 12:00:00 2019"),
    ("Dec 31 12:00:00 2019", "Jan  1 12:00:00 2020"),
    ("13  Apr  19", "14  Apr  19"),
    ("Dec 13: 12:00:00 2019", "Dec 14: 12:00:00 2019"),
    ("Dec 13: 12:00:00", "Dec 14 12:00:00"),
  )

  expect misjudged_cuts(each("", "7,", "7: ", "190304,"), first, second) == []
}

// Whether a colon here would come after a day, a month's name and what could be an hour. It's
// worked out from the format and not from the line.
fn may_end_with_hour(pattern: Str) -> Bool { pattern is "%d %b %y" | "%b %d %y" | "%y %b %d" }

test "a colon parts any two words of any candidate's line as a semicolon does" (
  seconds: u32,
  value: i16,
) {
  set_time_limit(120s)
  moment = Moment.from_seconds(seconds)
  var changed = List<Text>()
  for format in formats.candidates {
    words =
      "7 {format.pattern} {value}".replace("%z", ["Z", "%z", " %z"][seconds % 3]).split(' ').list()
    for at in 1..words.size {
      pattern = words[..at].join(" ")
      if pattern.ends_with("%a")
          or pattern.ends_with("%b")
          or may_end_with_hour(pattern.trim_prefix("7 ")) {
        continue
      }

      head = write(pattern.replace("7 %", "7,%"), moment)
      for tail in [" {write(words[at..].join(" "), moment)}", "", "door", "-1200"] {
        line = "{head}:{tail}"
        if timestamps(logs.parse(line)) != timestamps(logs.parse("{head};{tail}")) {
          changed.push(line)
        }
      }
    }
  }

  expect changed == []
}

test "each candidate with a year gives the ISO time that its logger meant, and no more of it" {
  (moment, hour_before) = (Moment.from_seconds(start + 46_800), Moment.from_seconds(start + 43_200))
  for format in formats.candidates.filter(candidate => candidate.order.has_year) {
    stamp = write(format.pattern, moment)
    var expected = "2019-12-31"
    if stamp != write(format.pattern, hour_before) { expected.add("T13:00:00") }
    if stamp.ends_with("+0000") or stamp == "{moment.seconds()}" { expected.add("+00:00") }

    dates = find(stamp, [format]).leaders[0].readings
    expect Column.of([format], dates, stamp).iso_time(dates[0]) == expected
  }
}

test "a given year dates each candidate that has none, and changes nothing in the others" {
  moments = [0, 90_000].map(seconds => Moment.from_seconds(start + seconds))
  for format in formats.candidates {
    text = write_log(format.pattern, moments)
    records = logs.parse(text).records
    plain = investigate([format], records).leaders[0].readings
    dated = investigate([format], records, year: 1987).leaders[0].readings
    if format.order.has_year {
      expect dated == plain
    } else {
      expect dated.map(reading => "{reading}")
        == ["{plain[0]}".replace("Dec", "Dec 1987"), "{plain[1]}".replace("Jan", "Jan 1988")]
    }
  }
}

// A time within nine hours of New Year, and the zone that it's written in, in hours east of UTC.
type ZoneHours = Int where -12 <= it <= 14
data Tick { seconds: i16, zone: ZoneHours }

fn Tick.line(self, date: Str) -> Text {
  offset = "{if @zone < 0 { "-" } else { "+" }}{@zone.abs().zero_pad(2)}00"
  write("{date} %H:%M:%S{offset}\n", Moment.from_seconds(start + 86_400 + @seconds + @zone * 3600))
}

fn try_ticks(ticks: [Tick], date: Str, year: Year? = none) -> Trial {
  own = formats.candidates.filter(format => format.pattern == "{date} %H:%M:%S%z")
  text = ticks.map(tick => tick.line(date)).join("")
  investigate(own, logs.parse(text).records, year).leaders[0]
}

test "around New Year, a log with no year is judged like the same log with its years" (
  ticks: [Tick; 4],
) {
  for log in [copy ticks[..], ticks.sorted_by(tick => tick.seconds)] {
    first_year: Year = if log[0].line("%Y").starts_with("2019") { 2019 } else { 2020 }
    expected = try_ticks(log, "%d/%m/%Y")
    given = try_ticks(log, "%d/%m", first_year)
    expect given.readings == expected.readings and given.breaks == expected.breaks

    // With no year at all, a step from December to January is never backward.
    months = log.map(tick => "{tick.line("%b")[..3]}")
    expect try_ticks(log, "%d/%m").breaks.map(broken => broken.index)
      == expected.breaks
        .map(broken => broken.index)
        .filter(at => not (months[at - 1] == "Dec" and months[at] == "Jan"))
  }
}
