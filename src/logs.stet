// Finds the timestamps in a log. This goes only by the look of the words and knows no format, so
// that a format can't decide for itself how much it has to read.
must only panic explicitly

import ./logs/looks { is_clock, is_month, is_number, is_packed_clock, is_packed_date, is_year }
import ./logs/record_numbers
import ./logs/words { Words }

pub type Nanos = Int where 0 <= it < 1_000_000_000

// The parts of a timestamp that a measurement can look like, so that one line can't settle them.
pub data Extras {
  year: Bool = false,          // as in Dec 13 12:00:00 2019
  packed_clock: Bool = false,  // as in 20190413 130500
  offset: Bool = false,        // as in 12:00 -1200
}

const all_extras = Extras { year: true, packed_clock: true, offset: true }

// A line that has a timestamp.
pub data Record {
  number: Int,
  line: Str,
  stamp: Text,  // its words, with single spaces between them and no fraction of a second
  nanos: Nanos = 0,  // that fraction, which strptime has no way to read
  extras: Extras = Extras {},  // those that are in `stamp`
}

pub data Logbook {
  records: List<Record>,
  skipped: List<Int>,  // the numbers of the other lines that aren't blank, even one that's cut off
}

// How many of the next words spell AM or PM. Its first half may be joined to `clock`, as in
// 1:05p. m.
fn count_am_or_pm_words(words: Words, clock: Str) -> Int {
  match looks.am_or_pm(words.peek()) {
    some(:whole) => 1
    some(:first_half) => {
      after = words.after_next()
      if after.is_gap_spaces() and looks.am_or_pm(after.peek()) == :second_half { 2 } else { 0 }
    }
    some(:second_half) =>
      Int(words.is_gap_spaces() and looks.am_or_pm(looks.after_last_digit(clock)) == :first_half)
    none => 0
  }
}

// Whether this clock stops at its seconds, as 13:05:09, 13.05.09 and 130509 do.
fn ends_with_seconds(clock: Str) -> Bool {
  parts = if clock.has(':') { clock.split(':').list() } else { clock.split('.').list() }
  is_number(clock) or (parts is [_, minute, second] and is_number(minute) and is_number(second))
}

// Whether the next word is a fraction of a second, as in 1:05:09,250 PM. With no AM or PM after it,
// it can't be told from a measurement.
fn is_fraction_next(words: Words, clock: Str) -> Bool {
  var after = words
  after.gap() == ","
    and is_number(after.next())
    and after.is_gap_spaces()
    and count_am_or_pm_words(after, clock) > 0
    and ends_with_seconds(clock)
}

// Whether the next word is an offset. From -1000 on, one in a column of its own is taken for a
// depth. Nearer zero, a depth wouldn't have the leading zero of -0300.
fn is_offset_next(words: Words) -> Bool {
  word = words.peek()
  is_depth = word.starts_with("-1") and not word.has(':') and words.is_gap_column_break()
  looks.is_offset(word) and not is_depth
}

// Whether the number after 13 Apr or Apr 13 is a measurement, as in 13 Apr,21, and not a year.
// `words` starts where the day and the month end.
fn is_measurement(take words: Words, is_month_first: Bool) -> Bool {
  if words.is_gap_spaces() { return false }
  is_prose = is_month_first and words.gap() == ", "  // as in Apr 13, 19
  number = words.next()
  if (is_prose and number.size is 2 | 4) or is_year(number) { return false }
  not is_clock(words.at_clock().peek())
}

// Moves the words of a date to `stamp`. Returns false if there's no date here.
fn read_date(edit words: Words, edit stamp: List<Str>) -> Bool {
  first = words.next()
  stamp.push(first)
  if looks.is_named_date(first, words.peek()) {
    is_one_column = words.is_gap_spaces()  // In 13,Apr,19 each field has a column of its own.
    stamp.push(words.next())

    // 13 Apr is a date, but 2019 Apr isn't.
    if looks.leading_digits(first) <= 2 { words = words.after_date() }
    if is_number(words.peek()) and not (is_one_column and is_measurement(words, is_month(first))) {
      stamp.push(words.next())
    }

    return true
  }

  looks.may_start_date(first)
}

// Takes the fraction out of a timestamp such as 2019-03-04T12:00:00.25Z.
fn split_fraction(take stamp: Text) -> (Text, Nanos) {
  (through_hour, some(from_minute)) = stamp.cut(':') else return (stamp, 0)
  (minute, some(from_second)) = from_minute.cut(':') else return (stamp, 0)
  (second, some(after)) = from_second.cut('.') else return (stamp, 0)
  size = looks.leading_digits(after)
  if not (is_number(minute) and is_number(second) and 1 <= size <= 9) { return (stamp, 0) }

  number = after[..size].pad_end(9, '0').to_int() else panic("these are nine digits")
  nanos = Nanos.of(number) else panic("nine digits are less than a billion")
  ("{through_hour}:{minute}:{second}{after[size..]}", nanos)
}

data Stamp {
  start: Words,  // its line, from its first word on
  words: List<Str>,
  date_size: Size,            // how many of them come before any clock
  fraction_at: Size? = none,  // which of them is a comma's fraction
  extras: Extras,
} where (fraction_at else 0) <= words.size

fn Stamp.joined(self) -> Text {
  at = @fraction_at else return @words.join(" ")
  "{@words[..at].join(" ")}.{@words[at..].join(" ")}"
}

// Returns the timestamp that a line starts with. Only the `allowed` extras can be part of it.
fn find_stamp(line: Str, skip: Size, allowed: Extras) -> Stamp? {
  var words = try Words.after_skipping(line, skip)
  if record_numbers.is_next(words) { _ = words.next() }
  read_stamp(words, allowed)
}

fn read_stamp(start: Words, allowed: Extras) -> Stamp? {
  var words = start, stamp = List<Str>(), extras = Extras {}
  has_weekday = looks.is_weekday(words.peek())
  if has_weekday { stamp.push(words.next()) }
  if not read_date(edit words, edit stamp) { return none }
  date_size = stamp.size
  is_year_last = has_weekday and date_size == 3  // as in Mon Mar 4 12:00:00 2019

  // A date of two words is a month's name and a number, which is a day if it's short.
  is_day_and_month = not has_weekday and date_size == 2 and stamp.any(word => word.size <= 2)

  if not stamp.any(word => word.has(':')) {
    words = words.at_clock()
    clock = words.peek()
    extras.packed_clock =
      allowed.packed_clock and is_packed_clock(clock) and stamp is [date] and is_packed_date(date)
    if not (extras.packed_clock or is_clock(clock)) {
      return Stamp { start, words: stamp, date_size, extras }
    }

    stamp.push(words.next())
  }

  clock = stamp[stamp.size - 1]
  fraction_at: Size? = if is_fraction_next(words, clock) { stamp.size } else { none }
  if fraction_at is not none { stamp.push(words.next()) }
  for _ in 0..count_am_or_pm_words(words, clock) { stamp.push(words.next()) }
  extras.year =
    allowed.year and is_day_and_month and words.is_gap_spaces() and is_year(words.peek())
  if extras.year or (is_year_last and is_number(words.peek())) { stamp.push(words.next()) }
  extras.offset =
    allowed.offset and is_offset_next(words) and not stamp.any(word => looks.has_offset(word))
  if extras.offset { stamp.push(words.next()) }
  Stamp { start, words: stamp, date_size, fraction_at, extras }
}

fn read_record(number: Int, line: Str, skip: Size, allowed: Extras) -> Record? {
  found = try find_stamp(line, skip, allowed)
  (stamp, nanos) = split_fraction(found.joined())
  Record { number, line, stamp, nanos, extras: found.extras }
}

// Whether there's a year or a packed clock that's really a measurement, like any offset after it.
fn Extras.has_stray_field(self, usual: Extras) -> Bool {
  (@year and not usual.year) or (@packed_clock and not usual.packed_clock)
}

// Decides which extras a log's timestamps have, given its records as read with all of them. The
// others are measurements.
fn usual_extras(records: [Record]) -> Extras {
  var usual = Extras {
    year: records.count(record => record.extras.year) * 10 >= records.size * 9,
    packed_clock: records.count(record => record.extras.packed_clock) * 10 >= records.size * 9,
  }

  offsets =
    records.count(record => record.extras.offset and not record.extras.has_stray_field(usual))
  usual.offset = offsets * 2 > records.size
  usual
}

// The length of up to `count` words, from a timestamp's first on. Whatever parts two words counts
// as one byte. The space that pads Jan  1 counts too, unless the line ends there and may have lost
// a digit.
fn length_of(stamp: Stamp, count: Size) -> Int {
  var words = stamp.start
  var length = words.next().size
  for at in 1..count {
    // No word counts for more than three times its size, so the sum can't overflow.
    invariant 0 <= length <= 3 * (stamp.start.rest.size - words.rest.size)

    words = if at == stamp.date_size { words.at_clock() } else { words.past_dash() }
    is_wide_gap = words.gap().ends_with("  ")
    word = words.next()
    if word.is_empty() { break }
    is_padded = is_wide_gap and looks.leading_digits(word) == 1 and word.size + words.rest.size > 1
    length += 1 + Int(is_padded) + word.size
  }

  length
}

// Unlike the size of `record.stamp`, this counts a fraction of a second.
fn stamp_length(record: Record, skip: Size, allowed: Extras) -> Int {
  stamp = find_stamp(record.line, skip, allowed) else panic("a record has a date")
  length_of(stamp, stamp.words.size)
}

// Whether the last timestamp is shorter than the one before, given records as read with all extras.
fn is_last_shorter(records: [Record], skip: Size) -> Bool {
  [.., previous, last] = records else return false
  usual = usual_extras(records)
  if stamp_length(last, skip, usual) < stamp_length(previous, skip, usual) { return true }

  // A cut can hide itself. It may tip the count of an extra, or make a record number look like a
  // date, as in 31,Apr. So the line also needs room, and a date, where the other lines would have
  // its timestamp.
  expected = stamp_length(previous, skip, usual_extras(records[..records.size - 1]))
  model = Words.after_skipping(previous.line, skip) else panic("a record has a date")
  var words = Words.after_skipping(last.line, skip) else panic("a record has a date")
  if record_numbers.is_next(model) and is_number(words.peek()) { _ = words.next() }
  stamp = read_stamp(words, usual) else return true
  length_of(stamp, last.line.size) < expected
}

// Splits text at LF, CR LF or the lone CR that some old loggers write.
fn split_lines(text: Str) -> List<Str> {
  var lines = List<Str>()
  for line in text.lines() {
    var rest = line
    while rest.strip_suffix("\r") is some(shorter) { rest = shorter }
    for part in rest.split('\r') { lines.push(part) }
  }

  lines
}

// The records are these lines, in order, under their own numbers. Any other line that isn't blank
// is listed as skipped.
spec fn accounts_for(logbook: Logbook, lines: [Str]) -> Bool {
  records = logbook.records
  every record in records { lines.get(record.number - 1) == record.line }
    and every i in 1..records.size { records[i - 1].number < records[i].number }
    and every index, line in lines {
      line.is_blank()
        or logbook.skipped.has(index + 1)
        or any record in records { record.number == index + 1 }
    }
}

spec fn has_no_stamp(lines: [Str], number: Int, skip: Size) -> Bool {
  lines.get(number - 1) is some(line) and find_stamp(line, skip, all_extras) is none
}

fn scan(lines: [Str], skip: Size) -> Logbook {
  claim accounts_for(result, lines)
  claim every number in result.skipped { has_no_stamp(lines, number, skip) }

  var logbook = Logbook { records: [], skipped: [] }
  for index, line in lines {
    if read_record(index + 1, line, skip, all_extras) is some(record) {
      logbook.records.push(record)
    } else if not line.is_blank() {
      logbook.skipped.push(index + 1)
    }
  }

  logbook
}

// `skip` is the number of words that come before the timestamp on each line.
pub fn parse(text: Str, skip: Size = 0) -> Logbook {
  claim accounts_for(result, split_lines(text))

  // No timestamp is ever left out, except on a last line that has no ending.
  claim every number in result.skipped {
    has_no_stamp(split_lines(text), number, skip)
      or (number == split_lines(text).size and text.bytes.last() is not some('\n' | '\r'))
  }

  lines = split_lines(text)
  var logbook = scan(lines, skip)

  // A logger that dies while writing leaves a line with no ending, and only part of a timestamp.
  is_open = not (text.ends_with("\n") or text.ends_with("\r"))
  if is_open
      and logbook.records.last()?.number == lines.size
      and is_last_shorter(logbook.records, skip) {
    _ = logbook.records.pop()
    logbook.skipped.push(lines.size)
  }

  usual = usual_extras(logbook.records)
  for edit record in logbook.records {
    if record.extras.has_stray_field(usual) or (record.extras.offset and not usual.offset) {
      record =
        read_record(record.number, record.line, skip, usual) else panic("the date is still there")
    }
  }

  logbook
}
