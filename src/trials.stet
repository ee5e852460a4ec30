// One format's progress through one log, and the lines that break it.
import ./formats { Format }
import ./logs { Record }
import ./logs/looks
import ./readings { Reading, Year, is_same_but_for_year, year_change }
import ./rules { Attempt }
import ./strptime { Fields }

// A wrong format may break on every line, so later breaks are only counted.
const max_kept_breaks = 10

// `index` counts the log's records, and isn't a line number.
pub data Sighting { index: Size, reading: Reading }
pub data Break { index: Size, fault: Fault }

pub type Fault = no_match | unread(from: Size) | unreal | backward(to: Reading, after: Sighting)

// Counts the years through a log, under a format that has none. It goes by the readings as they
// were logged, so New Year is where it would be if no year had been given.
data Calendar { year: Int, latest: Reading? = none }

// Returns a reading in the year that it falls in, if it's real there. The calendar moves only for a
// timestamp that's read whole. Part of a damaged one could be any date, and a false New Year would
// misdate the rest of the log.
fn Calendar.date(edit self, logged: Reading, is_whole: Bool) -> Reading? {
  year = if @latest is some(latest) { @year + latest.guess_year_change(logged) } else { @year }
  if is_whole { self = Calendar { year, latest: logged } }
  logged.in_year(year)
}

pub type Trial {
  pub readonly format: Format,
  pub readonly tried: Size = 0,               // how many records it has seen
  pub readonly readings: List<Reading> = [],  // one for each record, until it breaks
  pub readonly breaks: List<Break> = [],
  pub readonly break_count: Size = 0,
  pub readonly misfit: Size = 0,  // the bytes left unread, plus one for each date that isn't real
  pub readonly has_matched: Bool = false,  // any timestamp, or the start of one
  pub readonly seen: ProofOnly<List<Attempt>> = proof_only([]),
  pub readonly given_year: ProofOnly<Year?>,
  latest: Sighting? = none,
  calendar: Calendar? = none,
}
  // It stands exactly if it fits what it has seen, and each date is its own record's, in order.
  claim @seen.size == @tried
  claim (@break_count == 0) == rules.fits(@format, @seen)
  claim @readings.size == if @break_count == 0 { @tried } else { 0 }
  claim if @break_count == 0 {
    every i, attempt in @seen { rules.whole_reading(@format, attempt) == @readings[i] }
  }

  // It fits all the records before the one that's blamed, and stops fitting there.
  claim if @breaks.first() is some(first) {
    first.index < @tried
      and rules.fits(@format, @seen[..first.index])
      and not rules.fits(@format, @seen[..first.index + 1])
  }

  // Every break is counted. The first ten are kept, each with what's really wrong with its record.
  claim @break_count == rules.all_breaks(@format, @seen).size
  claim @breaks.size == min(@break_count, 10)
  claim every i, kept in @breaks {
    kept.index == rules.all_breaks(@format, @seen)[i]
      and kept.index < @tried
      and rules.is_fault(kept.fault, @format, @seen[..kept.index], @seen[kept.index])
  }
  claim if @latest is some(latest) {
    rules.last_read(@format, @seen) == latest.index
      and rules.whole_reading(@format, @seen[latest.index]) == latest.reading
  } else {
    rules.last_read(@format, @seen) is none
  }

  // The years are counted from the given one, and only under a format that has none.
  claim (@calendar is not none) == (@given_year is not none and not @format.order.has_year)
  claim if @calendar is some(calendar) and @given_year is some(first) {
    (calendar.latest, calendar.year - first) == rules.last_logged(@format, @seen)
      and calendar.latest?.has_year != true
  }
  claim every i, attempt in @seen {
    attempt.year == rules.year_of(@format, @given_year, @seen[..i], attempt.record, attempt.answer)
  }

  // The claims above cover this one, but the proof of `has_years_from` needs it.
  claim if @break_count == 0 and @calendar is some(calendar) {
    match @readings.last() {
      some(last) => calendar.year == last.date.year
        and calendar.latest is some(logged)
        and is_same_but_for_year(logged, last)
      none => calendar.latest is none and calendar.year == @given_year
    }
  }

  // A fit's dates begin in the given year, and their year changes only across New Year, by one.
  // These two don't go by `rules`, so they'd catch a slip in `rules.year_of` too.
  claim every reading in @readings {
    reading.has_year == (@format.order.has_year or @given_year is not none)
  }
  claim if @given_year is some(first) and not @format.order.has_year {
    has_years_from(first, @readings)
  }

  // What decides between formats that break equally often.
  claim @misfit == @seen.sum(attempt => rules.misfit(@format, attempt))
  claim @has_matched == rules.matches_any(@format, @seen)

  // The claims above cover this one, but the proof of `investigate` needs it.
  claim @has_matched or @break_count == @tried

spec fn has_years_from(first: Int, dates: [Reading]) -> Bool {
  every i, date in dates {
    date.date.year
      == if i == 0 { first } else { dates[i - 1].date.year + year_change(dates[i - 1], date) }
  }
}

// `year` is the one that the log begins in. A format that has its own takes no notice of it.
pub fn Trial.new(format: Format, year: Year?) -> Trial {
  calendar = if format.order.has_year { none } else { year.map(given => Calendar { year: given }) }
  Trial { format, calendar, given_year: proof_only(year) }
}

// Whether its dates have a year, from the log or from the user.
pub fn Trial.has_year(self) -> Bool {
  claim result == (@format.order.has_year or @given_year is not none)

  @format.order.has_year or @calendar is not none
}

pub fn Trial.stands(self) -> Bool {
  // Most of the claims about a finding use this, so it has one of its own.
  claim result == rules.fits(@format, @seen)

  @break_count == 0
}

fn is_letter_or_digit(byte: u8) -> Bool { byte.is_letter() or byte.is_digit() }

// Only these spaces can part two fields. strptime passes over any other, as before an offset.
fn count_spaces_between_fields(stamp: Str) -> Int {
  claim result == range_list(0, stamp.size).count(at => rules.parts_two_fields(stamp, at))

  var count = 0
  for at, byte in stamp.bytes {
    if byte != ' ' or at == 0 or at == stamp.size - 1 { continue }
    if is_letter_or_digit(stamp[at - 1]) and is_letter_or_digit(stamp[at + 1]) { count += 1 }
  }

  count
}

// strptime is lenient in two ways that could invent a date. A field may be short of digits, and a
// space in the pattern may match nothing, so that "%b %d %y" would read Mar 2019 as 20 March.
fn has_right_shape(format: Format, stamp: Str) -> Bool {
  claim result == rules.is_shaped(format, stamp)

  spaces = format.pattern.bytes.count(byte => byte == ' ')
  if count_spaces_between_fields(stamp) < spaces { return false }
  digits = format.digits else return true
  looks.leading_digits(stamp) == digits
}

// Returns the date and time that strptime's fields stand for, if that's real.
fn interpret(format: Format, edit calendar: Calendar?, record: Record, fields: Fields) -> Reading? {
  answered = try Reading.of(fields, format.order.has_year, record.nanos)

  // `for_strptime` writes hour 24 as 00, so strptime's answer for it is a day early.
  logged = if format.has_hour_24(record.stamp) { try answered.next_day() } else { answered }
  edit years = calendar else return logged
  years.date(logged, is_whole: fields.bytes_read == record.stamp.size)
}

// `latest` is the last record that was read whole, as a real date.
fn find_fault(stamp: Str, matched: Fields?, reading: Reading?, latest: Sighting?) -> Fault? {
  fields = matched else return :no_match
  if fields.bytes_read != stamp.size { return :unread(fields.bytes_read) }
  next = reading else return :unreal
  last = try latest
  if last.reading.is_later_than(next) { :backward(next, last) } else { none }
}

fn measure_misfit(stamp: Str, matched: Fields?, reading: Reading?) -> Int {
  fields = matched else return stamp.size
  stamp.size - fields.bytes_read + Int(reading is none)
}

// Takes the log's next record, and strptime's answer for `@format.for_strptime(record.stamp)`.
pub fn Trial.observe(edit self, record: Record, answer: Fields?) {
  // What this does to the verdict is in Trial's own claims, which go by `seen`.
  spec its_year = rules.year_of(old @format, old @given_year, old @seen, record, answer)
  spec attempt = Attempt { record, answer, year: its_year }
  claim @format == old @format and @given_year == old @given_year and @tried == old @tried + 1
  claim @seen == old @seen + [attempt]

  index = @tried
  @tried += 1
  @seen = proof_only(@seen + [attempt])

  stamp = record.stamp
  matched = if answer is not none and has_right_shape(@format, stamp) { answer } else { none }
  reading = if matched is some(fields) {
    interpret(@format, edit @calendar, record, fields)
  } else {
    none
  }

  whole = if matched?.bytes_read == stamp.size { reading } else { none }
  prove whole == rules.whole_reading(@format, attempt)
  fault = find_fault(stamp, matched, reading, @latest)
  prove (fault is not none) == rules.is_break(@format, old @seen, attempt)
  if matched is not none { @has_matched = true }
  @misfit += measure_misfit(stamp, matched, reading)

  // After a clock reset, time is measured from the new clock, so that it counts as one break.
  if whole is some(next) {
    @latest = Sighting { index, reading: next }
    if @break_count == 0 { @readings.push(next) }
  }

  if fault is some(reason) {
    @break_count += 1
    @readings = []
    if @breaks.size < max_kept_breaks { @breaks.push(Break { index, fault: reason }) }
  }
}
