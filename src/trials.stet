// One format's progress through one log, and the lines that break it.
import ./formats { Format }
import ./logs { Record }
import ./logs/looks
import ./readings { Reading, Year, year_change }
import ./rules { Attempt }
import ./strptime { Fields }

// A wrong format may break on every line, so later breaks are only counted.
const max_kept_breaks = 10

// `index` counts the log's records, and isn't a line number.
pub data Sighting { index: Size, reading: Reading }
pub data Break { index: Size, fault: Fault }

pub type Fault = no_match | unread(from: Size) | unreal | backward(to: Reading, after: Sighting)

// Counts the years through a log, under a format that has none. It goes by the readings as they
// were logged, so New Year is where it would be if no year had been given.
data Calendar { year: Int, latest: Reading? = none }

fn Calendar.year_of(self, next: Reading) -> Int {
  if @latest is some(latest) { @year + latest.guess_year_change(next) } else { @year }
}

pub type Trial {
  pub readonly format: Format,
  pub readonly tried: Size = 0,               // how many records it has seen
  pub readonly readings: List<Reading> = [],  // one for each record, until it breaks
  pub readonly breaks: List<Break> = [],
  pub readonly break_count: Size = 0,
  pub readonly misfit: Size = 0,  // the bytes left unread, plus one for each date that isn't real
  pub readonly has_matched: Bool = false,  // any timestamp, or the start of one
  pub readonly seen: ProofOnly<List<Attempt>> = proof_only([]),
  pub readonly given_year: ProofOnly<Year?>,
  latest: Sighting? = none,
  calendar: Calendar? = none,
}
  claim (@break_count == 0) == @breaks.is_empty()

  // A format that still stands has a real date for every record, and time never runs backward.
  claim if @break_count == 0 { @readings.size == @tried }
  claim every i in 1..@readings.size { not @readings[i - 1].is_later_than(@readings[i]) }
  claim if @break_count == 0 { @latest?.reading == @readings.last() }

  // It stands exactly if it fits what it has seen, and each date is its own record's, in order.
  claim @seen.size == @tried
  claim (@break_count == 0) == rules.fits(@format, @seen)
  claim if @break_count == 0 {
    every i, attempt in @seen { rules.whole_reading(@format, attempt) == @readings[i] }
  }

  // It fits all the records before the one that's blamed, and stops fitting there.
  claim if @breaks.first() is some(first) {
    first.index < @tried
      and rules.fits(@format, @seen[..first.index])
      and not rules.fits(@format, @seen[..first.index + 1])
  }

  // Every break is counted. The first ten are kept, each with what's really wrong with its record.
  claim @break_count == rules.all_breaks(@format, @seen).size
  claim @breaks.size == min(@break_count, 10)
  claim every i, kept in @breaks {
    kept.index == rules.all_breaks(@format, @seen)[i]
      and kept.index < @tried
      and rules.is_fault(kept.fault, @format, @seen[..kept.index], @seen[kept.index])
  }
  claim if @latest is some(latest) {
    rules.last_read(@format, @seen) == latest.index
      and rules.whole_reading(@format, @seen[latest.index]) == latest.reading
  } else {
    rules.last_read(@format, @seen) is none
  }

  // The years are counted from the given one, and only under a format that has none.
  claim (@calendar is not none) == (@given_year is not none and not @format.order.has_year)
  claim if @calendar is some(calendar) and @given_year is some(first) {
    (calendar.latest, calendar.year - first) == rules.last_logged(@format, @seen)
      and calendar.latest?.has_year != true
  }
  claim every i, attempt in @seen {
    attempt.year == rules.year_of(@format, @given_year, @seen[..i], attempt.record, attempt.answer)
  }

  // So a fit's dates begin in that year, and their year changes only across New Year, by one.
  claim every reading in @readings {
    reading.has_year == (@format.order.has_year or @given_year is not none)
  }
  claim if @given_year is some(first) and not @format.order.has_year {
    has_years_from(first, @readings)
  }

  // What decides between formats that break equally often.
  claim @misfit == @seen.sum(attempt => rules.misfit(@format, attempt))
  claim @has_matched == rules.matches_any(@format, @seen)
  claim @has_matched or @break_count == @tried

spec fn has_years_from(first: Int, dates: [Reading]) -> Bool {
  every i, date in dates {
    date.date.year
      == if i == 0 { first } else { dates[i - 1].date.year + year_change(dates[i - 1], date) }
  }
}

// `year` is the one that the log begins in. A format that has its own takes no notice of it.
pub fn Trial.new(format: Format, year: Year?) -> Trial {
  first_year = if format.order.has_year { none } else { year }
  calendar = first_year.map(first => Calendar { year: first })
  Trial { format, calendar, given_year: proof_only(year) }
}

// Whether its dates have a year, from the log or from the user.
pub fn Trial.has_year(self) -> Bool {
  claim result == (@format.order.has_year or @given_year is not none)

  @format.order.has_year or @calendar is not none
}

pub fn Trial.stands(self) -> Bool {
  // Most of the claims about a finding use this, so it has one of its own.
  claim result == rules.fits(@format, @seen)

  @break_count == 0
}

fn is_letter_or_digit(byte: u8) -> Bool { byte.is_letter() or byte.is_digit() }

// Only these spaces can part two fields. strptime passes over any other, as before an offset.
fn count_spaces_between_fields(stamp: Str) -> Int {
  claim result == range_list(0, stamp.size).count(at => rules.parts_two_fields(stamp, at))

  var count = 0
  for at, byte in stamp.bytes {
    if byte != ' ' or at == 0 or at == stamp.size - 1 { continue }
    if is_letter_or_digit(stamp[at - 1]) and is_letter_or_digit(stamp[at + 1]) { count += 1 }
  }

  count
}

// strptime is lenient in two ways that could invent a date. A field may be short of digits, and a
// space in the pattern may match nothing, so that "%b %d %y" would read Mar 2019 as 20 March.
fn has_right_shape(format: Format, stamp: Str) -> Bool {
  claim result == rules.is_shaped(format, stamp)

  spaces = format.pattern.bytes.count(byte => byte == ' ')
  if count_spaces_between_fields(stamp) < spaces { return false }
  digits = format.digits else return true
  looks.leading_digits(stamp) == digits
}

// Takes the log's next record, and what strptime made of it under this format.
pub fn Trial.observe(edit self, record: Record, answer: Fields?) {
  spec its_year = rules.year_of(old @format, old @given_year, old @seen, record, answer)
  spec attempt = Attempt { record, answer, year: its_year }
  claim @format == old @format and @given_year == old @given_year and @tried == old @tried + 1
  claim @seen == old @seen + [attempt]

  // A format is ruled out exactly when it should be.
  claim @stands()
    == (old @stands()
      and rules.whole_reading(@format, attempt) is some(next)
      and not ((old @readings).last() is some(last) and last.is_later_than(next)))
  claim if @stands() and rules.whole_reading(@format, attempt) is some(next) {
    @readings == old @readings + [next]
  }

  // The record that's blamed is the first that broke it.
  claim if old @stands() and not @stands() { @breaks[0].index == old @tried }
  claim if not old @stands() { @breaks[0] == (old @breaks)[0] }

  index = @tried
  @tried += 1
  @seen = proof_only(@seen + [attempt])
  size = record.stamp.size
  var fault: Fault? = none
  if answer is some(fields) and has_right_shape(@format, record.stamp) {
    @has_matched = true
    var found = Reading.of(fields, @format.order.has_year, record.nanos)
    if @format.has_hour_24(record.stamp) and found is some(eve) { found = eve.next_day() }
    if @calendar is some(calendar) and found is some(logged) {
      year = calendar.year_of(logged)
      if fields.bytes_read == size { @calendar = Calendar { year, latest: logged } }
      found = logged.in_year(year)
    }

    if found is none { @misfit += 1 }
    if fields.bytes_read != size {
      fault = :unread(fields.bytes_read)
      @misfit += size - fields.bytes_read
    } else if found is some(reading) {
      if @latest is some(latest) and latest.reading.is_later_than(reading) {
        fault = :backward(reading, latest)
      } else if @break_count == 0 {
        @readings.push(reading)
      }

      // After a clock reset, time is measured from the new clock, so that it counts as one break.
      @latest = Sighting { index, reading }
    } else {
      fault = :unreal
    }
  } else {
    fault = :no_match
    @misfit += size
  }

  if fault is some(reason) {
    @break_count += 1
    @readings = []
    if @breaks.size < max_kept_breaks { @breaks.push(Break { index, fault: reason }) }
  }
}
