// What a word looks like by itself, apart from the words around it.
must only panic explicitly

import time

pub const date_marks = ascii_set("/-")
const offset_marks = ascii_set("Z+-")
const digits = ascii_set("0123456789")

const weekday_names: [Str; 7] = [
  "Monday", "Tuesday", "Wednesday", "Thursday", "Friday", "Saturday", "Sunday",
]

pub fn leading_digits(text: Str) -> Int { text.skip(0, digits) }
pub fn starts_with_digit(word: Str) -> Bool { leading_digits(word) > 0 }
pub fn is_number(word: Str) -> Bool { word.size > 0 and leading_digits(word) == word.size }

pub fn after_last_digit(word: Str) -> Str {
  at = word.bytes.find_last_where(byte => byte.is_digit()) else return word
  word[at + 1..]
}

fn is_name(word: Str, names: [Str]) -> Bool {
  if word.is_empty() or not word[0].is_letter() { return false }  // This is just for speed.
  names.any(
    name => word.equals_no_case_ascii(name) or word.equals_no_case_ascii(name.first_bytes(3))
  )
}

pub fn is_month(word: Str) -> Bool { is_name(word, time.month_names) }
pub fn is_weekday(word: Str) -> Bool { is_name(word, weekday_names) }

// Whether these are a month's name and a number, in either order. The number may be a day, a year,
// or too damaged to be either.
pub fn is_named_date(first: Str, second: Str) -> Bool {
  (is_number(first) and is_month(second)) or (is_month(first) and is_number(second))
}

pub fn has_three_parts(word: Str, mark: Str) -> Bool {
  starts_with_digit(word) and word.count(mark) == 2
}

pub fn is_colon_clock(word: Str) -> Bool { starts_with_digit(word) and word.has(':') }
pub fn is_clock(word: Str) -> Bool { is_colon_clock(word) or has_three_parts(word, ".") }

pub fn is_packed_date(word: Str) -> Bool { word.size is 6 | 8 and is_number(word) }

// Whether this is just a fraction, AM or PM, and a zone, in that order. Any of them may be missing.
fn may_follow_seconds(text: Str) -> Bool {
  var rest = text
  if text.strip_prefix(".") is some(fraction) and starts_with_digit(fraction) {
    rest = fraction[leading_digits(fraction)..]
  }

  at = rest.find_in(offset_marks) else rest.size
  zone = rest[at..]
  is_zone = zone is "" | "Z" or is_offset(zone) or is_offset("{zone}00")  // +12 is +1200.
  is_zone and (at == 0 or am_or_pm(rest[..at]) is some(:whole | :first_half))
}

// Whether this is a real time of day in six digits, such as 130500 or 130500.25Z.
pub fn is_packed_clock(word: Str) -> Bool {
  leading_digits(word) == 6
    and word[..6].parse_digits(10) is some(hhmmss)
    and hhmmss / 10_000 <= 23
    and hhmmss / 100 % 100 <= 59
    and hhmmss % 100 <= 60
    and may_follow_seconds(word[6..])
}

// Whether this is a number from 1900 to 2099.
pub fn is_year(word: Str) -> Bool {
  word.size == 4 and is_number(word) and (word.starts_with("19") or word.starts_with("20"))
}

// AM or PM is usually one word, but p. m. is two.
pub type AmOrPm = whole | first_half | second_half

pub fn am_or_pm(word: Str) -> AmOrPm? {
  if word is "a." | "A." | "p." | "P." { return :first_half }
  if word is "m." | "M." { return :second_half }
  spellings = ["am", "pm", "a.m.", "p.m.", "a.m", "p.m"]
  if spellings.any(spelling => word.equals_no_case_ascii(spelling)) { :whole } else { none }
}

// Whether this is written as an offset from UTC that's in use, such as -03:30 or +1200.
pub fn is_offset(word: Str) -> Bool {
  if not (word.starts_with("+") or word.starts_with("-")) { return false }
  if word.has(':') { return starts_with_digit(word[1..]) }
  word.size == 5
    and word[1..].parse_digits(10) is some(hhmm)
    and hhmm <= 1400
    and hhmm % 100 is 0 | 30 | 45
}

// Whether this clock ends with its own offset, as 120000Z and 2019-03-04T12:00-03:30 do.
pub fn has_offset(clock: Str) -> Bool {
  if is_packed_clock(clock) { return clock.find_in(offset_marks) is not none }
  clock.cut(':').1 is some(rest) and rest.find_in(offset_marks) is not none
}

// Whether a date can start with this word, even a damaged one.
pub fn may_start_date(word: Str) -> Bool {
  starts_with_digit(word) or (word.find_in(date_marks) is some(at) and is_month(word[..at]))
}
