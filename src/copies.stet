// Puts the new column in front of a log's lines. It works on the log's own bytes, since the text
// that was examined has lost its line endings, and whatever isn't UTF-8.
import tasks
import ./columns { Column }
import ./findings { Finding }
import ./logs { Record }
import ./logs/padding
import ./readings { Reading }

const byte_order_mark = "\u{feff}"
const line_ends = ascii_set("\r\n")

// What goes in front of a line. `index` counts the log's records.
type Cell = nothing | heading | missing | date(index: Size)

// A line, with its ending and any empty lines after it.
data Row { cell: Cell, bytes: [u8] }

// `found` is how many of the records were on earlier lines.
fn choose_cell(line: Str, records: [Record], found: Size) -> Cell {
  // Lines that read the same are treated the same, but for a last one that's cut off. So the next
  // line that reads like a record's is that record's.
  if records.get(found)?.line == line { return :date(found) }
  if line.is_blank() or line.starts_with("#") { return :nothing }
  if found == 0 { :heading } else { :missing }
}

spec fn is_date(row: Row) -> Bool { row.cell is :date(_) }

spec fn first_line(bytes: [u8]) -> [u8] { bytes[..bytes.find_in(line_ends) else bytes.size] }

// The rows are all of these bytes, in order. Each record's date is in front of its own line, once.
spec fn are_rows_of(rows: [Row], body: [u8], records: [Record]) -> Bool {
  rows.flat_map(row => row.bytes) == body
    and rows.count(row => is_date(row)) == records.size
    and every at, row in rows {
      if row.cell is :date(index) {
        index == rows[..at].count(earlier => is_date(earlier))
          and index < records.size
          and records[index].line == first_line(row.bytes).utf8_lossy()
      }
    }
}

// `body` is a log without its byte order mark and its padding.
fn find_rows(body: [u8], records: [Record]) -> List<Row> {
  claim are_rows_of(result, body, records)

  var rows = List<Row>(), rest = body, found: Size = 0
  while not rest.is_empty() {
    invariant rows.flat_map(row => row.bytes) + rest == body
    invariant found == rows.count(row => is_date(row))
    invariant every at, row in rows {
      if row.cell is :date(index) {
        index == rows[..at].count(earlier => is_date(earlier))
          and index < records.size
          and records[index].line == first_line(row.bytes).utf8_lossy()
      }
    }

    line = rest[..rest.find_in(line_ends) else rest.size]
    cell = choose_cell(line.utf8_lossy(), records, found)
    if cell is :date(_) { found += 1 }
    size = rest.skip(line.size, line_ends)
    rows.push(Row { cell, bytes: rest[..size] })
    rest = rest[size..]
  }

  if found != records.size { panic("each record is one of the log's lines") }
  rows
}

fn Cell.text(self, column: Column, dates: [Reading]) -> Text {
  value = match self {
    :nothing => return ""
    :heading => "iso_time"
    :missing => "NA"
    :date(index) => column.iso_time(dates[index])
  }

  "{value}{Char(column.separator)}"
}

// Takes a settled log, with its records and what was found of them.
fn add_column(log: [u8], records: [Record], finding: Finding) -> List<u8> {
  proved require finding.verdict is :settled

  // The year that stands in for a missing one is never copied.
  proved require every date in finding.leaders[0].readings { date.has_year }

  // The copy is the log's mark, its rows, each after its cell, and its padding. Any fit gives the
  // same cells.
  spec mark = if log.starts_with([0xef, 0xbb, 0xbf]) { 3 } else { 0 }
  spec end = padding.unpadded_size(log)
  claim any find_rows(_, _) returned rows {
    are_rows_of(rows, log[mark..end], records)
      and any Column.of(_, given, _) returned layout {
        every fit in finding.leaders { fit.readings == given }
          and result
            == log[..mark]
              + rows.flat_map(row => row.cell.text(layout, given).bytes + row.bytes)
              + log[end..]
      }
  }

  dates = finding.leaders[0].readings
  column = Column.of(finding.leaders.map(fit => fit.format), dates, records[0].line)
  mark_size = if log.starts_with(byte_order_mark) { byte_order_mark.size } else { 0 }
  var dated = copy log[..mark_size]
  padding_at = padding.trim(log).size
  rows = find_rows(log[mark_size..padding_at], records)
  for at, row in rows {
    invariant dated
      == log[..mark_size]
        + rows[..at].flat_map(done => done.cell.text(column, dates).bytes + done.bytes)

    dated.extend(row.cell.text(column, dates))
    dated.extend(row.bytes)
  }

  dated.extend(log[padding_at..])
  dated
}

// A settled log's copy before it's saved, or why it has none. It's frozen so that it takes no more
// memory to leave the task that made it.
pub type Draft = ready(Frozen<List<u8>>) | no_year | stopped(reason: Text)

pub fn draft(log: [u8], records: [Record], finding: Finding) -> Draft {
  proved require finding.verdict is :settled
  claim (result is :no_year) == not finding.leaders[0].has_year()
  claim if result is :ready(contents) {
    any add_column(bytes, lines, found) returned dated {
      bytes == log and lines == records and found == finding and contents == Frozen.of(dated)
    }
  }

  if not finding.leaders[0].has_year() { return :no_year }

  // It's isolated so that a copy that's too large for memory doesn't cost the log its report.
  tasks.isolated(() => Draft.ready(Frozen.of(add_column(log, records, finding)))) catch stop {
    :stopped("{stop}")
  }
}
