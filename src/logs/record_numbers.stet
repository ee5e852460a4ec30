// Tells a record number, as in 17,03/04/2019, from the start of a date, as in 13,Apr,2019.
must only panic explicitly

import ./looks { is_clock, is_month, is_number, is_packed_clock, is_packed_date }
import ./words { Words }

const min_packed_digits = 6  // as in 190304

// It takes more to drop a record number than to read a date, since the 20190413 in 20190413,980,Jan
// would be lost. So here a number before the month has to have the size of a day or a year.
fn is_sound_named_date(first: Str, second: Str) -> Bool {
  looks.is_named_date(first, second) and (first.size is 1 | 2 | 4 or is_month(first))
}

// Whether this word is a date with a year or a month's name, and so isn't a measurement.
fn has_year_or_month_name(word: Str) -> Bool {
  date = word.cut(':').0  // A clock may have a dash too, as in 2019-03-04T12:00-03:30.
  if ["/", "-", "."].any(mark => looks.has_three_parts(date, mark)) { return true }
  at = date.find_in(looks.date_marks) else return false
  rest = date[at + 1..]
  is_sound_named_date(date[..at], rest[..rest.find_in(looks.date_marks) else rest.size])
}

// Whether this could be the clock in 190304 12.00.00, as 1.4.2019 couldn't.
fn may_be_dotted_clock(word: Str) -> Bool {
  word.size <= 8 and looks.has_three_parts(word, ".") and word.split('.').all(part => part.size < 4)
}

// A number just before a month's name may be a day or a year, unless it's set apart as in 1,Apr 13.
// `words` starts where the number ends.
fn is_set_apart_from_month(take words: Words) -> Bool {
  if not words.is_gap_column_break() { return false }
  _ = words.next()
  day = words.peek()
  words.is_gap_spaces() and is_number(day) and day.size <= 2
}

// Whether the next word is a plain number that's followed by a date, and isn't part of one.
pub fn is_next(take words: Words) -> Bool {
  number = words.next()
  if not is_number(number) { return false }
  if is_month(words.peek()) { return is_set_apart_from_month(words) }

  has_weekday = looks.is_weekday(words.peek())
  if is_packed_date(number) { words = words.after_date() }  // as in 20190413 12: May be iced
  if has_weekday { _ = words.next() }
  first = words.next()
  second = words.peek()
  if is_sound_named_date(first, second) { return true }
  if number.size < min_packed_digits { return looks.may_start_date(first) }

  // It may be a packed date, and what follows may be a weekday, a clock or a measurement.
  if has_weekday or not has_year_or_month_name(first) or is_packed_clock(first) { return false }

  has_clock = is_clock(words.at_clock().peek())
  not (is_packed_date(number) and may_be_dotted_clock(first) and not has_clock)
}
