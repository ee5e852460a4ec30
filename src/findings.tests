import time
import ./loggers { Joint, start, write, write_log }
import ./readings

pub fn find(text: Str, candidates: [Format] = formats.candidates) -> Finding {
  investigate(candidates, logs.parse(text).records, batch: 2)
}

// Returns the records of a log that has to be settled, and what's found of them.
pub fn settle(text: Str, skip: Size = 0) -> (List<Record>, Finding) {
  records = logs.parse(text, skip).records
  finding = investigate(formats.candidates, records)
  expect finding.verdict == :settled
  (records, finding)
}

fn Finding.patterns(self) -> List<Text> { @leaders.map(trial => trial.format.pattern) }

fn Finding.trial_of(self, pattern: Str) -> Trial {
  format = formats.candidate(pattern)
  (@leaders + @rivals).first_where(trial => trial.format == format) else panic("it wasn't tried")
}

fn Finding.first_break(self, pattern: Str) -> trials.Break {
  rival = @rivals.first_where(trial => trial.format.pattern == pattern) else panic("not a rival")
  rival.breaks[0]
}

test "a day past the twelfth settles the order" {
  finding = find("11/04/2019\n12/04/2019\n13/04/2019")
  expect finding.verdict == :settled and finding.patterns() == ["%d/%m/%Y"]
  expect finding.first_break("%m/%d/%Y") == trials.Break { index: 2, fault: :no_match }
}

test "time running backward settles the order" {
  finding = find("03/04/2019\n03/05/2019\n04/01/2019")
  expect finding.verdict == :settled and finding.patterns() == ["%m/%d/%Y"]
  expect finding.first_break("%d/%m/%Y") is trials.Break { index: 2, fault: :backward(_, _) }
}

test "formats that give different dates are both named, however late they part" {
  finding = find("03/03/2019\n03/03/2019\n03/03/2019\n03/04/2019")
  expect finding.verdict == :ambiguous(3) and finding.patterns() == ["%d/%m/%Y", "%m/%d/%Y"]
}

test "formats that give the same dates settle a log" {
  finding = find("03/03/2019\n04/04/2019")
  expect finding.verdict == :settled and finding.patterns() == ["%d/%m/%Y", "%m/%d/%Y"]
}

test "a two-digit year may be first, even if the other two orders agree" {
  finding = find("03/03/19")
  expect finding.verdict == :ambiguous(0)
  expect finding.patterns() == ["%d/%m/%y", "%m/%d/%y", "%y/%m/%d"]
}

test "two-digit years cross 2000" { expect find("31/12/99\n01/01/00").patterns() == ["%d/%m/%y"] }

test "New Year doesn't rule out a format that has no year" {
  expect find("01/12 06:00\n02/01 06:00").verdict == :ambiguous(0)
}

test "nothing fits after a clock reset" { expect find("13/04/2019\n01/01/2000").verdict == :no_fit }

fn moment_of(reading: readings.Reading) -> Moment {
  minutes = (reading.date.day_number() * 24 + reading.hour) * 60 + reading.minute
  Moment.from_seconds((minutes - reading.offset_minutes) * 60 + reading.second)
}

// Tries every candidate on a healthy logger's log, and returns the formats that fit. Its own has to
// be one, with the dates that it meant, and any other has to be able to write the very same log.
fn check_healthy_log(format: Format, moments: [Moment]) -> List<Format> {
  text = write_log(format.pattern, moments)
  finding = investigate(formats.candidates, logs.parse(text).records)
  own = finding.leaders.first_where(trial => trial.format == format)
    else panic("{format.pattern} is ruled out by {text}")
  expect own.stands()
  expect own.readings.map(reading => (reading.date.month, reading.date.day))
    == moments.map(moment => (time.date(moment).month, time.date(moment).day))
  for fit in finding.leaders {
    expect write_log(fit.format.pattern, fit.readings.map(reading => moment_of(reading))) == text
  }

  finding.leaders.map(fit => fit.format)
}

test "every candidate is recognized among all the others, and few fit another family's log" {
  set_time_limit(120s)
  moments = [0, 45_296, 90_000, 5_184_000].map(seconds => Moment.from_seconds(start + seconds))
  var strangers = List<Text>()
  for format in formats.candidates {
    for fit in check_healthy_log(format, moments) {
      if fit.family != format.family { strangers.push("{fit.pattern} fits {format.pattern}") }
    }
  }

  // Ten digits may be Unix time, as README.md says.
  expect strangers == ["%s fits %Y%m%d%H", "%s fits %y%m%d%H%M"]
}

test "a healthy logger's own format is never ruled out" (pick: u16, day: u8, gaps: [u16; 5]) {
  set_time_limit(120s)
  var seconds = start + Int(day) * 4 * 86_400, moments = List<Moment>()
  for gap in gaps {
    seconds += Int(gap) * 61
    moments.push(Moment.from_seconds(seconds))
  }

  _ = check_healthy_log(formats.candidates[Int(pick) % formats.candidates.size], moments)
}

test "no candidate reads its own timestamp once a space is lost, wherever the offset is" {
  offset = each("%z", " %z")
  var misread = List<Text>()
  for format in formats.candidates {
    parts = format.pattern.split(' ').list()
    for at in 1..parts.size {
      pattern = "{parts[..at].join(" ")}{parts[at..].join(" ")}".replace("%z", offset)
      stamp = write(pattern, Moment.from_seconds(start + 45_296))
      record = Record { number: 1, line: stamp, stamp }
      if investigate([format], [record]).verdict is not :no_fit { misread.push(stamp) }
    }
  }

  expect misread == []
}

test "a candidate reads a fraction just after its seconds, and after no other field" {
  offset = each("Z", "-11", "+01:00", " +01:00")
  var misjudged = List<Text>()
  for format in formats.candidates {
    pattern = format.pattern
    for at in 2..=pattern.size {
      if pattern[at - 2] != '%' { continue }
      dotted = "{pattern[..at]}.5{pattern[at..]}".replace("%z", offset)
      line = write(dotted, Moment.from_seconds(start + 45_296))
      records = logs.parse(line).records
      fits = records.size > 0 and investigate([format], records).verdict is :settled
      if fits != pattern[..at].ends_with(":%S") { misjudged.push(line) }
    }
  }

  expect misjudged == []
}

// These patterns don't come from the candidates, since it's a missing one that does the harm: its
// digits may fit another format, which then has no rival.
test "a log of packed dates fits with its own times, whichever field it stops at" (
  day: u16,
  gaps: [u16; 3],
) {
  set_time_limit(120s)
  date = each("%d%m%Y", "%m%d%Y", "%Y%m%d")
  (clock, step) = each(("", 86_400), ("%H", 3600), ("%H%M", 60), ("%H%M%S", 1))
  var seconds = Int(day) % 47_000 * 86_400, text = "", meant = List<Text>()  // from 1970 on
  for gap in gaps {
    seconds += Int(gap) % 100 * step
    moment = Moment.from_seconds(seconds)
    text.add("{write("{date}{clock}", moment)},-23.5\n")
    meant.push(write("%d %b %Y %H:%M:%S", moment).trim_prefix("0"))
  }

  finding = find(text)
  shown = finding.leaders.map(trial => trial.readings.map(reading => "{reading}"))
  expect shown.has(meant)
  expect (finding.verdict is :settled) == shown.all(times => times == meant)
}

// Writes a time as a logger would whose days end at hour 24.
fn write_with_hour_24(pattern: Str, moment: Moment) -> Text {
  if moment.seconds() % 86_400 != 0 { return write(pattern, moment) }
  write(pattern.replace("%H", "24"), moment - 24h)
}

test "midnight as hour 24 gives the same dates in one run of digits, and has no fit elsewhere" (
  day: u16,
) {
  set_time_limit(120s)

  // 1 January 2000, 1 March 2019, 29 February and 1 March 2020, and any day from 1970 to 2068.
  for days in [10_957, 17_956, 18_321, 18_322, Int(day) % 36_000] {
    moments = [-3600, 0, 0, 3600].map(seconds => Moment.from_seconds(days * 86_400 + seconds))
    for format in formats.candidates.filter(candidate => candidate.pattern.contains("%H")) {
      pattern = format.pattern
      text = moments.map(moment => "{write_with_hour_24(pattern, moment)},-23.5\n").join("")
      finding = find(text, [format])
      if write(pattern, moments[0]).bytes.all(byte => byte.is_digit()) {
        expect finding.leaders[0].readings.map(reading => moment_of(reading)) == moments
      } else {
        expect finding.verdict == :no_fit
      }
    }
  }
}

table Unit | seconds: Int {
  second   | 1
  minute   | 60
  hour     | 3600
  day      | 86_400
  month    | 31 * 86_400
  year     | 365 * 86_400
}

// A step may be backward, and often changes just one field.
data Step { count: i8, unit: Unit }

fn walk(steps: [Step]) -> List<Moment> {
  var seconds = start + 45_296
  var moments: List<Moment> = [Moment.from_seconds(seconds)]
  for step in steps {
    seconds += Int(step.count) % 10 * step.unit.seconds
    moments.push(Moment.from_seconds(seconds))
  }

  moments
}

// A logger writes these times as `written` says. Its format is `pattern`, which has to make of them
// just what's made of 2019-04-13 13:05:00. No fit may leave out anything that the logger wrote.
fn check_like_iso(written: Str, pattern: Str, moments: [Moment]) {
  iso = "%Y-%m-%d %H:%M:%S"
  expected = find(write_log(iso, moments), [formats.candidate(iso)])
  finding = find(write_log(written, moments))
  for fit in finding.leaders.filter(leader => leader.stands()) {
    expect write_log(fit.format.pattern, fit.readings.map(reading => moment_of(reading)))
      == write_log(pattern, moments)
  }

  own = finding.trial_of(pattern)
  expect own.readings == expected.leaders[0].readings
  expect own.breaks.first() == expected.leaders[0].breaks.first()
}

test "a year after the clock is judged like one before it, whichever field steps back" (
  steps: [Step; 3],
) {
  pattern = "%b %d %H:%M:%S %Y"
  check_like_iso(each(pattern, "%b,%d,%H:%M:%S  %Y"), pattern, walk(steps))
}

test "a packed clock is judged like any other, whichever field steps back" (
  joint: Joint,
  steps: [Step; 3],
) {
  set_time_limit(120s)
  date = each("%d%m%Y", "%m%d%Y", "%Y%m%d", "%d%m%y", "%m%d%y", "%y%m%d")
  check_like_iso("{date}{joint.text}%H%M%S", "{date} %H%M%S", walk(steps))
}

test "a clock after a dash is judged like any other, whichever field steps back" (
  steps: [Step; 3],
) {
  set_time_limit(120s)
  date = each("%d/%m/%Y", "%y.%m.%d", "%Y%m%d", "%d %b %Y")
  check_like_iso("{date} - %H:%M:%S", "{date} %H:%M:%S", walk(steps))
}

test "a 12-hour clock is read as its logger meant, or else has no fit, however it's written" (
  seconds: u32,
  millis: u8,
) {
  set_time_limit(120s)
  moment = Moment.from_seconds(seconds / 2)  // from 1970 to 2038
  fraction = Int(millis).zero_pad(3)
  candidates = formats.candidates.filter(format => format.pattern.starts_with("%Y%m%d "))
  for clock in [
    "%I:%M:%S",
    "%I:%M:%S.{fraction}",
    "%I:%M:%S,{fraction}",
    "%I.%M.%S",
    "%I.%M.%S,{fraction}",
    "01%M%S",
    "01%M%S,{fraction}",
  ] {
    for spelling in ["?m", "?.m.", "?.m", "?. m."] {
      lower = spelling.replace("?", if time.time_of_day(moment).hour < 12 { "a" } else { "p" })
      for rest in [" {lower}", "  {lower.upper_ascii()};5", " {lower}: door"] {
        finding = find("{write("%Y%m%d {clock}", moment)}{rest}", candidates)
        if spelling == "?m" and clock.has(':') {
          expect finding.verdict == :settled
          reading = finding.leaders[0].readings[0]
          expect moment_of(reading) == moment
          expect reading.nanos == if clock.ends_with("%S") { 0 } else { Int(millis) * 1_000_000 }
        } else {
          expect finding.verdict == :no_fit
        }
      }
    }
  }
}

test "a given year dates each candidate that has none, and changes nothing in the others" {
  moments = [0, 90_000].map(seconds => Moment.from_seconds(start + seconds))
  for format in formats.candidates {
    text = write_log(format.pattern, moments)
    records = logs.parse(text).records
    plain = investigate([format], records).leaders[0].readings
    dated = investigate([format], records, year: 1987).leaders[0].readings
    if format.order.has_year {
      expect dated == plain
    } else {
      expect dated.map(reading => "{reading}")
        == ["{plain[0]}".replace("Dec", "Dec 1987"), "{plain[1]}".replace("Jan", "Jan 1988")]
    }
  }
}

// A time within nine hours of New Year, and the zone that it's written in, in hours east of UTC.
type ZoneHours = Int where -12 <= it <= 14
data Tick { seconds: i16, zone: ZoneHours }

fn Tick.line(self, date: Str) -> Text {
  offset = "{if @zone < 0 { "-" } else { "+" }}{@zone.abs().zero_pad(2)}00"
  write("{date} %H:%M:%S{offset}\n", Moment.from_seconds(start + 86_400 + @seconds + @zone * 3600))
}

fn try_ticks(ticks: [Tick], date: Str, year: Year? = none) -> Trial {
  own = formats.candidate("{date} %H:%M:%S%z")
  text = ticks.map(tick => tick.line(date)).join("")
  investigate([own], logs.parse(text).records, year).leaders[0]
}

test "around New Year, a log with no year is judged like the same log with its years" (
  ticks: [Tick; 4],
) {
  for log in [copy ticks[..], ticks.sorted_by(tick => tick.seconds)] {
    first_year: Year = if log[0].line("%Y").starts_with("2019") { 2019 } else { 2020 }
    expected = try_ticks(log, "%d/%m/%Y")
    given = try_ticks(log, "%d/%m", first_year)
    expect given.readings == expected.readings and given.breaks == expected.breaks

    // With no year at all, a step from December to January is never backward.
    months = log.map(tick => "{tick.line("%b")[..3]}")
    expect try_ticks(log, "%d/%m").breaks.map(broken => broken.index)
      == expected.breaks
        .map(broken => broken.index)
        .filter(at => not (months[at - 1] == "Dec" and months[at] == "Jan"))
  }
}
