// A timestamp's meaning under one format: a real date and time, and how two of them are ordered.
import time
import ./logs/timestamps { Nanos }
import ./strptime { Fields }

// %Y takes one to four digits, so without a range it would read 03/04/19 as the year 19.
pub const first_year = 1900
pub const last_year = 2099

pub type Year = Int where first_year <= it <= last_year

// Stands in where a format has no year. It's a leap year, so that 29 February is real.
const unknown_year = 2000

const leap_year_minutes = 366 * 24 * 60

// With no year, a step that's any longer is taken to cross New Year the other way.
const max_minutes_back = 183 * 24 * 60
const max_minutes_forward = 350 * 24 * 60

type Second = Int where 0 <= it <= 60  // 60 is a leap second

// No zone is further from UTC, though strptime accepts up to 99 hours.
type OffsetMinutes = i32 where -14 * 60 <= it <= 14 * 60

pub data Reading {
  date: time.Date,
  has_year: Bool,
  hour: time.Hour,
  minute: time.MinuteOrSecond,
  second: Second,
  nanos: Nanos,
  offset_minutes: OffsetMinutes,
} where has_year or date.year == unknown_year

// The Gregorian calendar, written out apart from the code and from std.
pub spec fn is_real_date(year: Int, month: Int, day: Int) -> Bool {
  is_leap = year % 400 == 0 or (year % 4 == 0 and year % 100 != 0)
  day >= 1 and match month {
    1 | 3 | 5 | 7 | 8 | 10 | 12 => day <= 31
    4 | 6 | 9 | 11 => day <= 30
    2 => day <= 28 or (day == 29 and is_leap)
    else => false
  }
}

// Returns none unless the fields make a real date and time of day.
pub fn Reading.of(fields: Fields, has_year: Bool, nanos: Nanos) -> Reading? {
  spec is_date = if has_year {
    1900 <= fields.year <= 2099 and is_real_date(fields.year, fields.month, fields.day)
  } else {
    is_real_date(2020, fields.month, fields.day)
  }

  spec is_time = 0 <= fields.hour <= 23 and 0 <= fields.minute <= 59 and 0 <= fields.second <= 60
  spec is_zone = -14 * 60 <= fields.offset_minutes <= 14 * 60
  claim (result is not none) == (is_date and is_time and is_zone)

  // Nothing is rolled over, as mktime would turn 31 April into 1 May.
  claim if result is some(reading) {
    reading.has_year == has_year
      and (not has_year or reading.date.year == fields.year)
      and (reading.date.month == fields.month and reading.date.day == fields.day)
      and (reading.hour == fields.hour and reading.minute == fields.minute)
      and (reading.second == fields.second and reading.nanos == nanos)
      and reading.offset_minutes == fields.offset_minutes
  }

  year = if has_year { fields.year } else { unknown_year }
  if not first_year <= year <= last_year { return none }
  Reading {
    date: try time.Date.of(year, fields.month, fields.day),
    has_year,
    hour: try time.Hour.of(fields.hour),
    minute: try time.MinuteOrSecond.of(fields.minute),
    second: try Second.of(fields.second),
    nanos,
    offset_minutes: try OffsetMinutes.of(fields.offset_minutes),
  }
}

// The same day and time in another year, if that's real. 29 February may not be.
pub fn Reading.in_year(self, year: Int) -> Reading? {
  claim (result is not none)
    == (1900 <= year <= 2099 and is_real_date(year, @date.month, @date.day))
  claim if result is some(dated) {
    dated.has_year and dated.date.year == year and is_same_but_for_year(self, dated)
  }

  date = try time.Date.of(try Year.of(year), @date.month, @date.day)
  Reading { ..self, date, has_year: true }
}

// The same time on the next day, unless that's after 2099.
pub fn Reading.next_day(self) -> Reading? {
  require @has_year
  claim (result is not none)
    == (@date.year <= 2099 and (@date.year, @date.month, @date.day) != (2099, 12, 31))
  claim if result is some(next) {
    next.has_year
      and (next.date.year, next.date.month, next.date.day)
        == day_after(@date.year, @date.month, @date.day)
      and has_same_clock(self, next)
  }

  date = try @date.plus_days(1)
  if date.year > last_year { return none }
  Reading { ..self, date }
}

pub spec fn day_after(year: Int, month: Int, day: Int) -> (Int, Int, Int) {
  if is_real_date(year, month, day + 1) { return (year, month, day + 1) }
  if month < 12 { (year, month + 1, 1) } else { (year + 1, 1, 1) }
}

pub spec fn is_same_but_for_year(one: Reading, other: Reading) -> Bool {
  (one.date.month, one.date.day) == (other.date.month, other.date.day)
    and has_same_clock(one, other)
}

spec fn has_same_clock(one: Reading, other: Reading) -> Bool {
  (one.hour, one.minute, one.second) == (other.hour, other.minute, other.second)
    and (one.nanos, one.offset_minutes) == (other.nanos, other.offset_minutes)
}

// Seconds are left out, so that a leap second stays in its own minute.
fn Reading.utc_minutes(self) -> Int {
  (@date.day_number() * 24 + @hour) * 60 + @minute - @offset_minutes
}

spec fn Reading.as_written(self) -> (Int, Int, Int, Int, Int, Int, Int) {
  (@date.year, @date.month, @date.day, @hour, @minute, @second, @nanos)
}

spec fn Reading.day_in_leap_year(self) -> Int {
  [0, 31, 60, 91, 121, 152, 182, 213, 244, 274, 305, 335][@date.month - 1] + @date.day
}

// With no year, the days are counted through a leap year.
spec fn Reading.day_count(self) -> Int {
  if @has_year { time.epoch_day(@date) } else { @day_in_leap_year() }
}

spec fn Reading.minute_count(self) -> Int {
  @day_count() * 1440 + @hour * 60 + @minute - @offset_minutes
}

// A place on one line of time, in UTC. Every minute has room for a leap second.
spec fn Reading.instant(self) -> Int { (@minute_count() * 61 + @second) * 1_000_000_000 + @nanos }

// The year goes up at a step back of more than 183 days, and down at a step forward of more than
// 350, in UTC. This takes no notice of either reading's year.
pub spec fn year_change(from: Reading, to: Reading) -> Int {
  days = to.day_in_leap_year() - from.day_in_leap_year()
  as_written = (days * 24 + to.hour - from.hour) * 60 + to.minute - from.minute
  minutes = as_written - to.offset_minutes + from.offset_minutes
  Int(minutes < -183 * 1440) - Int(minutes > 350 * 1440)
}

// The order of two readings under one format, written out apart from the code.
pub spec fn runs_backward(from: Reading, to: Reading) -> Bool {
  if from.has_year or year_change(from, to) == 0 { return to.instant() < from.instant() }
  year_change(from, to) == -1 and to.instant() - 366 * 1440 * 61 * 1_000_000_000 < from.instant()
}

// With no year, December and then January is a new year, and January and then late December is the
// old one again.
pub fn Reading.guess_year_change(self, next: Reading) -> Int {
  claim if not @has_year and not next.has_year { result == year_change(self, next) }
  claim if @has_year { result == 0 }

  if @has_year { return 0 }
  minutes = next.utc_minutes() - @utc_minutes()
  if minutes < -max_minutes_back { 1 } else if minutes > max_minutes_forward { -1 } else { 0 }
}

// Whether time runs backward if `next` comes after this. An equal time doesn't.
pub fn Reading.is_later_than(self, next: Reading) -> Bool {
  claim if @has_year == next.has_year { result == runs_backward(self, next) }

  // With no year, going from December to January never rules a format out, in any zones.
  spec has_no_year = not @has_year and not next.has_year
  claim if has_no_year and @date.month == 12 and next.date.month == 1 { not result }

  // A clock that's put back across New Year, by up to a week on each side, always does.
  claim if has_no_year and @offset_minutes == next.offset_minutes {
    if @day_in_leap_year() <= 7 and next.day_in_leap_year() >= 360 { result }
  }

  // In one zone, so does a step back within a month.
  claim if has_no_year and @offset_minutes == next.offset_minutes {
    if @date.month == next.date.month { result == (@as_written() > next.as_written()) }
  }

  // In one zone, and with a year, it's the order that anyone would read off a calendar and a clock.
  claim if @has_year and @offset_minutes == next.offset_minutes {
    result == (@as_written() > next.as_written())
  }

  years = @guess_year_change(next)
  if years > 0 { return false }
  minutes_back = @utc_minutes() - (next.utc_minutes() + years * leap_year_minutes)
  (minutes_back, @second, @nanos) > (0, next.second, next.nanos)
}

pub fn Reading.clock_text(self) -> Text {
  "{@hour.zero_pad(2)}:{@minute.zero_pad(2)}:{@second.zero_pad(2)}"
}

pub fn Reading.offset_text(self) -> Text {
  minutes = Int(@offset_minutes).abs()
  sign = if @offset_minutes < 0 { "-" } else { "+" }
  "{sign}{(minutes / 60).zero_pad(2)}:{(minutes % 60).zero_pad(2)}"
}

// The month is named, so that the report isn't as ambiguous as the log.
Reading is Shown {
  fn text(self) -> Text {
    var text = "{@date.day} {time.month_names[@date.month - 1][..3]}"
    if @has_year { text.add(" {@date.year}") }
    text.add(" {@clock_text()}")
    if @nanos > 0 {
      text.add("0.{@nanos.zero_pad(9)}".without_trailing_zeros()[1..])
    }

    if @offset_minutes != 0 { text.add(" {@offset_text()}") }
    text
  }
}
