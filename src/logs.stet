// Finds the timestamps in a log. This goes only by the look of the words and knows no format, so
// that a format can't decide for itself how much it has to read.
must only panic explicitly

import ./logs/extras { Extras, all_extras, usual_extras }
import ./logs/looks { is_number }
import ./logs/record_numbers
import ./logs/timestamps { Nanos, Stamp }
import ./logs/words { Words }

// A line that has a timestamp.
pub data Record {
  number: Int,
  line: Str,
  stamp: Text,  // its words, with single spaces between them and no fraction of a second
  nanos: Nanos = 0,  // that fraction, which strptime has no way to read
  extras: Extras = Extras {},  // those that are in `stamp`
}

pub data Logbook {
  records: List<Record>,
  skipped: List<Int>,  // the numbers of the other lines that aren't blank, even one that's cut off
}

fn read_record(number: Int, line: Str, skip: Size, allowed: Extras) -> Record? {
  found = try timestamps.find(line, skip, allowed)
  (stamp, nanos) = timestamps.split_fraction(found.joined())
  Record { number, line, stamp, nanos, extras: found.extras }
}

// The length of up to `count` words, from a timestamp's first on. Whatever parts two words counts
// as one byte. The space that pads Jan  1 counts too, unless the line ends there and may have lost
// a digit.
fn length_of(stamp: Stamp, count: Size) -> Int {
  var words = stamp.start
  var length = words.next().size
  for at in 1..count {
    // No word counts for more than three times its size, so the sum can't overflow.
    invariant 0 <= length <= 3 * (stamp.start.rest.size - words.rest.size)

    words = if at == stamp.date_size { words.at_clock() } else { words.past_dash() }
    is_wide_gap = words.gap().ends_with("  ")
    word = words.next()
    if word.is_empty() { break }
    is_padded = is_wide_gap and looks.leading_digits(word) == 1 and word.size + words.rest.size > 1
    length += 1 + Int(is_padded) + word.size
  }

  length
}

// Unlike the size of `record.stamp`, this counts a fraction of a second.
fn stamp_length(record: Record, skip: Size, allowed: Extras) -> Int {
  stamp = timestamps.find(record.line, skip, allowed) else panic("a record has a date")
  length_of(stamp, stamp.words.size)
}

// Whether the last timestamp is shorter than the one before, given records as read with all extras.
fn is_last_shorter(records: [Record], skip: Size) -> Bool {
  [.., previous, last] = records else return false
  usual = usual_extras(records)
  if stamp_length(last, skip, usual) < stamp_length(previous, skip, usual) { return true }

  // A cut can hide itself. It may tip the count of an extra, or make a record number look like a
  // date, as in 31,Apr. So the line also needs room, and a date, where the other lines would have
  // its timestamp.
  expected = stamp_length(previous, skip, usual_extras(records[..records.size - 1]))
  model = Words.after_skipping(previous.line, skip) else panic("a record has a date")
  var words = Words.after_skipping(last.line, skip) else panic("a record has a date")
  if record_numbers.is_next(model) and is_number(words.peek()) { _ = words.next() }
  stamp = timestamps.read(words, usual) else return true
  length_of(stamp, last.line.size) < expected
}

// Splits text at LF, CR LF or the lone CR that some old loggers write.
fn split_lines(text: Str) -> List<Str> {
  var lines = List<Str>()
  for line in text.lines() {
    var rest = line
    while rest.strip_suffix("\r") is some(shorter) { rest = shorter }
    for part in rest.split('\r') { lines.push(part) }
  }

  lines
}

// The records are these lines, in order, under their own numbers. Any other line that isn't blank
// is listed as skipped.
spec fn accounts_for(logbook: Logbook, lines: [Str]) -> Bool {
  records = logbook.records
  every record in records { lines.get(record.number - 1) == record.line }
    and every i in 1..records.size { records[i - 1].number < records[i].number }
    and every index, line in lines {
      line.is_blank()
        or logbook.skipped.has(index + 1)
        or any record in records { record.number == index + 1 }
    }
}

spec fn has_no_stamp(lines: [Str], number: Int, skip: Size) -> Bool {
  lines.get(number - 1) is some(line) and timestamps.find(line, skip, all_extras) is none
}

fn scan(lines: [Str], skip: Size) -> Logbook {
  claim accounts_for(result, lines)
  claim every number in result.skipped { has_no_stamp(lines, number, skip) }

  var logbook = Logbook { records: [], skipped: [] }
  for index, line in lines {
    if read_record(index + 1, line, skip, all_extras) is some(record) {
      logbook.records.push(record)
    } else if not line.is_blank() {
      logbook.skipped.push(index + 1)
    }
  }

  logbook
}

// `skip` is the number of words that come before the timestamp on each line.
pub fn parse(text: Str, skip: Size = 0) -> Logbook {
  claim accounts_for(result, split_lines(text))

  // No timestamp is ever left out, except on a last line that has no ending.
  claim every number in result.skipped {
    has_no_stamp(split_lines(text), number, skip)
      or (number == split_lines(text).size and text.bytes.last() is not some('\n' | '\r'))
  }

  lines = split_lines(text)
  var logbook = scan(lines, skip)

  // A logger that dies while writing leaves a line with no ending, and only part of a timestamp.
  is_open = not (text.ends_with("\n") or text.ends_with("\r"))
  if is_open
      and logbook.records.last()?.number == lines.size
      and is_last_shorter(logbook.records, skip) {
    _ = logbook.records.pop()
    logbook.skipped.push(lines.size)
  }

  usual = usual_extras(logbook.records)
  for edit record in logbook.records {
    if record.extras.has_unusual(usual) {
      record =
        read_record(record.number, record.line, skip, usual) else panic("the date is still there")
    }
  }

  logbook
}
