// What a format makes of a log, given strptime's answers. Only claims use these rules, and they're
// written apart from the code in trials.stet, so that a slip there can't change both.
import ./formats { Format }
import ./logs { Record }
import ./readings { Reading, Year, day_after, runs_backward, year_change }
import ./strptime { Fields }
import ./trials { Fault }

// A record, what strptime made of its timestamp, and the year that `year_of` gives it.
pub spec data Attempt { record: Record, answer: Fields?, year: Int? }

// The shape that a timestamp has to have, written out apart from the code that checks it. It has a
// space between two fields for each space in the pattern, and a packed one starts with exactly its
// number of digits.
pub spec fn is_shaped(format: Format, stamp: [u8]) -> Bool {
  range_list(0, stamp.size).count(at => parts_two_fields(stamp, at))
      >= format.pattern.bytes.count_of(' ')
    and if format.digits is some(digits) {
      digits <= stamp.size
        and every at in 0..digits { stamp[at] is '0'..='9' }
        and stamp.get(digits) is not some('0'..='9')
    }
}

pub spec fn parts_two_fields(stamp: [u8], at: Int) -> Bool {
  stamp.get(at) == ' '
    and stamp.get(at - 1) is some('0'..='9' | 'A'..='Z' | 'a'..='z')
    and stamp.get(at + 1) is some('0'..='9' | 'A'..='Z' | 'a'..='z')
}

// Whether the clock in a run of digits is 24, with any minutes and seconds zero.
pub spec fn is_hour_24(format: Format, stamp: [u8]) -> Bool {
  at = format.hour_at else return false
  end = format.digits else return false
  end <= stamp.size
    and end - at is 2 | 4 | 6
    and (stamp[at] == '2' and stamp[at + 1] == '4')
    and every i in at + 2..end { stamp[i] == '0' }
}

// What strptime is asked about: the timestamp itself, but with 00 in place of an hour 24.
pub spec fn question(format: Format, stamp: [u8]) -> [u8] {
  at = format.hour_at else return stamp
  if is_hour_24(format, stamp) { stamp[..at] + "00" + stamp[at + 2..] } else { stamp }
}

spec fn matched(format: Format, attempt: Attempt) -> Fields? {
  if is_shaped(format, attempt.record.stamp) { attempt.answer } else { none }
}

// What's read of a timestamp, even if that isn't all of it, before it's given a year.
spec fn logged(format: Format, record: Record, answer: Fields?) -> Reading? {
  if not is_shaped(format, record.stamp) { return none }
  reading = try Reading.of(try answer, format.order.has_year, record.nanos)
  if is_hour_24(format, record.stamp) { reading.next_day() } else { reading }
}

// The last timestamp that would be read whole if no year were given, and how far the year has
// changed by then.
pub spec fn last_logged(format: Format, log: [Attempt]) -> (Reading?, Int) {
  attempt = log.last() else return (none, 0)
  (last, years) = last_logged(format, log[..log.size - 1])
  if attempt.answer?.bytes_read != attempt.record.stamp.size { return (last, years) }
  next = logged(format, attempt.record, attempt.answer) else return (last, years)
  (next, years + if last is some(from) { year_change(from, next) } else { 0 })
}

// Under a format with no year, a record's is the given one, plus each change so far.
pub spec fn year_of(
  format: Format,
  given: Year?,
  earlier: [Attempt],
  record: Record,
  answer: Fields?,
) -> Int? {
  if format.order.has_year { return none }
  first = try given
  next = try logged(format, record, answer)
  (last, years) = last_logged(format, earlier)
  first + years + if last is some(from) { year_change(from, next) } else { 0 }
}

// What's read of a timestamp, in its year, if that's a real date and time.
spec fn dated(format: Format, attempt: Attempt) -> Reading? {
  reading = try logged(format, attempt.record, attempt.answer)
  if format.order.has_year { return reading }
  year = attempt.year else return reading
  if 1900 <= year <= 2099 { reading.in_year(year) } else { none }
}

// The reading that a format has to give a record, if it's to stand.
pub spec fn whole_reading(format: Format, attempt: Attempt) -> Reading? {
  // Whatever year is given, the day, the month, the time and the log's own year are as logged.
  // Hour 24 is on the day after the one that's logged, which has to be real too.
  claim if result is some(reading) {
    attempt.answer is some(fields)
      and (reading.hour == fields.hour and reading.minute == fields.minute)
      and (reading.second == fields.second and reading.nanos == attempt.record.nanos)
      and reading.offset_minutes == fields.offset_minutes
      and if is_hour_24(format, attempt.record.stamp) {
        readings.is_real_date(fields.year, fields.month, fields.day)
          and (reading.date.year, reading.date.month, reading.date.day)
            == day_after(fields.year, fields.month, fields.day)
      } else {
        (reading.date.month == fields.month and reading.date.day == fields.day)
          and (not format.order.has_year or reading.date.year == fields.year)
      }
  }

  fields = try matched(format, attempt)
  if fields.bytes_read != attempt.record.stamp.size { return none }
  dated(format, attempt)
}

// The spec's rule: every timestamp is read whole, as a real date, and time never runs backward.
pub spec fn fits(format: Format, log: [Attempt]) -> Bool {
  claim result == every i, attempt in log {
    whole_reading(format, attempt) is some(reading)
      and not (i > 0
        and whole_reading(format, log[i - 1]) is some(last)
        and runs_backward(last, reading))
  }

  attempt = log.last() else return true
  earlier = log[..log.size - 1]
  reading = whole_reading(format, attempt) else return false
  fits(format, earlier)
    and not (earlier.last() is some(previous)
      and whole_reading(format, previous) is some(last)
      and runs_backward(last, reading))
}

// Where the last record is that was read whole, as a real date.
pub spec fn last_read(format: Format, log: [Attempt]) -> Int? {
  claim if result is some(at) {
    0 <= at < log.size and whole_reading(format, log[at]) is not none
  }

  claim every i in ((result else -1) + 1)..log.size { whole_reading(format, log[i]) is none }

  attempt = log.last() else return none
  if whole_reading(format, attempt) is not none { return log.size - 1 }
  last_read(format, log[..log.size - 1])
}

// A record is compared with the last one that was read, so a clock reset is one break.
pub spec fn is_break(format: Format, earlier: [Attempt], attempt: Attempt) -> Bool {
  reading = whole_reading(format, attempt) else return true
  last_read(format, earlier) is some(at)
    and whole_reading(format, earlier[at]) is some(last)
    and runs_backward(last, reading)
}

// The indexes of all the records that break a format, in order.
pub spec fn all_breaks(format: Format, log: [Attempt]) -> [Int] {
  claim result.size <= log.size

  attempt = log.last() else return []
  earlier = log[..log.size - 1]
  all_breaks(format, earlier) + if is_break(format, earlier, attempt) { [earlier.size] } else { [] }
}

// Whether this is what's wrong with a record.
pub spec fn is_fault(fault: Fault, format: Format, earlier: [Attempt], attempt: Attempt) -> Bool {
  fields = matched(format, attempt) else return fault is :no_match
  if fields.bytes_read != attempt.record.stamp.size {
    return fault is :unread(from) and from == fields.bytes_read
  }

  reading = whole_reading(format, attempt) else return fault is :unreal
  fault is :backward(to, after)
    and to == reading
    and last_read(format, earlier) == after.index
    and whole_reading(format, earlier[after.index]) == after.reading
    and runs_backward(after.reading, to)
}

pub spec fn matches_any(format: Format, log: [Attempt]) -> Bool {
  log.any(attempt => matched(format, attempt) is not none)
}

// The bytes that are left unread, plus one if what was read isn't a real date and time.
pub spec fn misfit(format: Format, attempt: Attempt) -> Int {
  record = attempt.record
  fields = matched(format, attempt) else return record.stamp.size
  record.stamp.size - fields.bytes_read + Int(dated(format, attempt) is none)
}
