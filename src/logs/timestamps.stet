// Reads the timestamp that one line starts with: a date, and then any clock, AM or PM, and offset.
must only panic explicitly

import ./extras { Extras }
import ./looks { is_clock, is_month, is_number, is_packed_clock, is_packed_date, is_year }
import ./record_numbers
import ./words { Words }

const decimal_marks = ascii_set(".,")

pub type Nanos = Int where 0 <= it < 1_000_000_000

pub data Stamp {
  text: Text,       // its words, with single spaces between them and no fraction of a second
  nanos: Nanos,     // that fraction, which strptime has no way to read
  extras: Extras,   // those that are in `text`
  date_size: Size,  // how many of its words are the weekday and the date
  start: Words,     // its line, from its first word on
  rest: Str,        // its line, after its last word
}

// How many of the next words spell AM or PM. Its first half may be joined to `clock`, as in
// 1:05p. m.
fn count_am_or_pm_words(words: Words, clock: Str) -> Int {
  match looks.am_or_pm(words.peek()) {
    some(:whole) => 1
    some(:first_half) => {
      after = words.after_next()
      if after.is_gap_spaces() and looks.am_or_pm(after.peek()) == :second_half { 2 } else { 0 }
    }
    some(:second_half) =>
      Int(words.is_gap_spaces() and looks.am_or_pm(looks.after_last_digit(clock)) == :first_half)
    none => 0
  }
}

// Whether this clock stops at its seconds, as 13:05:09, 13.05.09 and 130509 do.
fn ends_with_seconds(clock: Str) -> Bool {
  parts = if clock.has(':') { clock.split(':').list() } else { clock.split('.').list() }
  is_number(clock) or (parts is [_, minute, second] and is_number(minute) and is_number(second))
}

// Reads a word that has a clock, with any fraction of a second. A dot's is in the word already. A
// comma's, as in 1:05:09,250 PM, can be told from a measurement only if AM or PM follows it.
fn next_clock(edit words: Words) -> Str {
  at_clock = words
  clock = words.next()
  if not (words.gap() == "," and is_number(words.peek())) { return clock }
  after = words.after_next()
  if not (after.is_gap_spaces() and count_am_or_pm_words(after, clock) > 0) { return clock }
  if not ends_with_seconds(clock) { return clock }
  words = after
  at_clock.peek_two()
}

// Takes the fraction out of a timestamp such as 2019-03-04T12:00:00.25Z.
fn split_fraction(take stamp: Text) -> (Text, Nanos) {
  (through_hour, some(from_minute)) = stamp.cut(':') else return (stamp, 0)
  (minute, some(from_second)) = from_minute.cut(':') else return (stamp, 0)
  mark = from_second.find_in(decimal_marks) else return (stamp, 0)
  (second, after) = (from_second[..mark], from_second[mark + 1..])
  size = looks.leading_digits(after)
  if not (is_number(minute) and is_number(second) and 1 <= size <= 9) { return (stamp, 0) }

  number = after[..size].pad_end(9, '0').to_int() else panic("these are nine digits")
  nanos = Nanos.of(number) else panic("nine digits are less than a billion")
  ("{through_hour}:{minute}:{second}{after[size..]}", nanos)
}

// Whether the number after 13 Apr or Apr 13 is a measurement, as in 13 Apr,21, and not a year.
// `words` starts where the day and the month end.
fn is_measurement(take words: Words, is_month_first: Bool) -> Bool {
  if words.is_gap_spaces() { return false }
  is_prose = is_month_first and words.gap() == ", "  // as in Apr 13, 19
  number = words.next()
  if (is_prose and number.size is 2 | 4) or is_year(number) { return false }
  not is_clock(words.at_clock().peek())
}

// Moves the words of a date to `parts`. Returns false if there's no date here.
fn read_date(edit words: Words, edit parts: List<Str>) -> Bool {
  has_clock = words.peek().has(':')  // as in 2019-03-04T12:00
  first = if has_clock { next_clock(edit words) } else { words.next() }
  parts.push(first)
  if not looks.is_named_date(first, words.peek()) { return looks.may_start_date(first) }

  is_one_column = words.is_gap_spaces()  // In 13,Apr,19 each field has a column of its own.
  parts.push(words.next())

  // 13 Apr is a date, but 2019 Apr isn't.
  if looks.leading_digits(first) <= 2 { words = words.after_date() }
  if is_number(words.peek()) and not (is_one_column and is_measurement(words, is_month(first))) {
    parts.push(words.next())
  }

  true
}

// Whether the next word is an offset. From -1000 on, one in a column of its own is taken for a
// depth. Nearer zero, a depth wouldn't have the leading zero of -0300.
fn is_offset_next(words: Words) -> Bool {
  word = words.peek()
  is_depth = word.starts_with("-1") and not word.has(':') and words.is_gap_column_break()
  looks.is_offset(word) and not is_depth
}

// Moves any clock, AM or PM, year and offset to `parts`, which has a date. Returns the extras that
// are among them.
fn read_time(
  edit words: Words,
  edit parts: List<Str>,
  has_weekday: Bool,
  allowed: Extras,
) -> Extras {
  require parts.size > 0

  var extras = Extras {}
  is_year_last = has_weekday and parts.size == 3  // as in Mon Mar 4 12:00:00 2019

  // A date of two words is a month's name and a number, which is a day if it's short.
  is_day_and_month = not has_weekday and parts.size == 2 and parts.any(word => word.size <= 2)

  if not parts.any(word => word.has(':')) {
    words = words.at_clock()
    clock = words.peek()
    extras.packed_clock =
      allowed.packed_clock and is_packed_clock(clock) and parts is [date] and is_packed_date(date)
    if not (extras.packed_clock or is_clock(clock)) { return extras }
    parts.push(next_clock(edit words))
  }

  for _ in 0..count_am_or_pm_words(words, parts[parts.size - 1]) { parts.push(words.next()) }
  extras.year =
    allowed.year and is_day_and_month and words.is_gap_spaces() and is_year(words.peek())
  if extras.year or (is_year_last and is_number(words.peek())) { parts.push(words.next()) }
  extras.offset =
    allowed.offset and is_offset_next(words) and not parts.any(word => looks.has_offset(word))
  if extras.offset { parts.push(words.next()) }
  extras
}

// Reads a timestamp that starts at the next word. Only the `allowed` extras can be part of it.
pub fn read(start: Words, allowed: Extras) -> Stamp? {
  var words = start, parts = List<Str>()
  has_weekday = looks.is_weekday(words.peek())
  if has_weekday { parts.push(words.next()) }
  if not read_date(edit words, edit parts) { return none }
  date_size = parts.size
  extras = read_time(edit words, edit parts, has_weekday, allowed)
  (joined, nanos) = split_fraction(parts.join(" "))

  // A fraction that's still there will be left unread, and a reason quotes it with a dot.
  text = if joined.has(',') { joined.replace(",", ".") } else { joined }
  Stamp { text, nanos, extras, date_size, start, rest: words.rest }
}

// Returns the timestamp that comes after a line's first `skip` words and any record number.
pub fn find(line: Str, skip: Size, allowed: Extras) -> Stamp? {
  var words = try Words.after_skipping(line, skip)
  if record_numbers.is_next(words) { _ = words.next() }
  read(words, allowed)
}
