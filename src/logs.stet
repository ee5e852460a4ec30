// Finds the timestamps in a log. This goes only by the look of the words and knows no format, so
// that a format can't decide for itself how much it has to read.
must only panic explicitly

import ./logs/cuts
import ./logs/extras { Extras, all_extras, usual_extras }
import ./logs/timestamps { Nanos }

// A line that has a timestamp, with that timestamp's text, fraction and extras.
pub data Record {
  number: Int,
  line: Str,
  stamp: Text,
  nanos: Nanos = 0,
  extras: Extras = Extras {},
}

pub data Logbook {
  records: List<Record>,
  skipped: List<Int>,  // the numbers of the other lines that aren't blank, even one that's cut off
}

fn read_record(number: Int, line: Str, skip: Size, allowed: Extras) -> Record? {
  found = try timestamps.find(line, skip, allowed)
  Record { number, line, stamp: found.text, nanos: found.nanos, extras: found.extras }
}

// Splits text at LF, CR LF or the lone CR that some old loggers write.
fn split_lines(text: Str) -> List<Str> {
  var lines = List<Str>()
  for line in text.lines() {
    var rest = line
    while rest.strip_suffix("\r") is some(shorter) { rest = shorter }
    for part in rest.split('\r') { lines.push(part) }
  }

  lines
}

// The records are these lines, in order, under their own numbers. Any other line that isn't blank
// is listed as skipped.
spec fn accounts_for(logbook: Logbook, lines: [Str]) -> Bool {
  records = logbook.records
  every record in records { lines.get(record.number - 1) == record.line }
    and every i in 1..records.size { records[i - 1].number < records[i].number }
    and every index, line in lines {
      line.is_blank()
        or logbook.skipped.has(index + 1)
        or any record in records { record.number == index + 1 }
    }
}

spec fn has_no_stamp(lines: [Str], number: Int, skip: Size) -> Bool {
  lines.get(number - 1) is some(line) and timestamps.find(line, skip, all_extras) is none
}

fn scan(lines: [Str], skip: Size) -> Logbook {
  claim accounts_for(result, lines)
  claim every number in result.skipped { has_no_stamp(lines, number, skip) }

  var logbook = Logbook { records: [], skipped: [] }
  for index, line in lines {
    if read_record(index + 1, line, skip, all_extras) is some(record) {
      logbook.records.push(record)
    } else if not line.is_blank() {
      logbook.skipped.push(index + 1)
    }
  }

  logbook
}

// `skip` is the number of words that come before the timestamp on each line.
pub fn parse(text: Str, skip: Size = 0) -> Logbook {
  claim accounts_for(result, split_lines(text))

  // No timestamp is ever left out, except on a last line that has no ending.
  claim every number in result.skipped {
    has_no_stamp(split_lines(text), number, skip)
      or (number == split_lines(text).size and text.bytes.last() is not some('\n' | '\r'))
  }

  lines = split_lines(text)
  var logbook = scan(lines, skip)

  // Only a last line that has no ending can be cut off.
  is_open = not (text.ends_with("\n") or text.ends_with("\r"))
  if is_open
      and logbook.records.last()?.number == lines.size
      and cuts.is_last_shorter(logbook.records, skip) {
    _ = logbook.records.pop()
    logbook.skipped.push(lines.size)
  }

  usual = usual_extras(logbook.records)
  for edit record in logbook.records {
    if record.extras.has_unusual(usual) {
      record =
        read_record(record.number, record.line, skip, usual) else panic("the date is still there")
    }
  }

  logbook
}
