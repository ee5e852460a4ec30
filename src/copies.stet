// Puts the new column in front of a log's lines. It works on the log's own bytes, since the text
// that was examined has lost its line endings, and whatever isn't UTF-8.
import tasks
import ./columns { Column }
import ./findings { Finding }
import ./logs { Record }
import ./readings { Reading }
import ./summary { Omission }

const byte_order_mark = "\u{feff}"
const line_ends = ascii_set("\r\n")

// What goes in front of a line. `index` counts the log's records.
type Cell = nothing | heading | missing | date(index: Size)

// A line, with its ending and any empty lines after it.
data Row { cell: Cell, bytes: [u8] }

// `found` is how many of the records were on earlier lines.
fn choose_cell(line: Str, records: [Record], found: Size) -> Cell {
  // Lines that read the same are treated the same, but for a last one that's cut off. So the next
  // line that reads like a record's is that record's.
  if records.get(found)?.line == line { return :date(found) }
  if line.is_blank() or line.starts_with("#") { return :nothing }
  if found == 0 { :heading } else { :missing }
}

// `body` is a log without its byte order mark.
fn find_rows(body: [u8], records: [Record]) -> List<Row> {
  var rows = List<Row>(), rest = body, found: Size = 0
  while not rest.is_empty() {
    line = rest[..rest.find_in(line_ends) else rest.size]
    cell = choose_cell(line.utf8_lossy(), records, found)
    if cell is :date(_) { found += 1 }
    size = rest.skip(line.size, line_ends)
    rows.push(Row { cell, bytes: rest[..size] })
    rest = rest[size..]
  }

  if found != records.size { panic("each record is one of the log's lines") }
  rows
}

fn Cell.text(self, column: Column, dates: [Reading]) -> Text {
  value = match self {
    :nothing => return ""
    :heading => "iso_time"
    :missing => "NA"
    :date(index) => column.iso_time(dates[index])
  }

  "{value}{Char(column.separator)}"
}

// Takes a settled log, with its records and what was found of them.
fn add_column(log: [u8], records: [Record], finding: Finding) -> List<u8> {
  dates = finding.leaders[0].readings
  column = Column.of(finding.leaders.map(fit => fit.format), dates, records[0].line)
  mark_size = if log.starts_with(byte_order_mark) { byte_order_mark.size } else { 0 }
  var dated = copy log[..mark_size]
  for row in find_rows(log[mark_size..], records) {
    dated.extend(row.cell.text(column, dates))
    dated.extend(row.bytes)
  }

  dated
}

// A log's copy before it's saved, or why it has none. It's frozen so that it takes no more memory
// to leave the task that made it.
pub type Draft = ready(Frozen<List<u8>>) | omitted(Omission) | stopped(reason: Text)

pub fn draft(log: [u8], records: [Record], finding: Finding) -> Draft {
  match finding.verdict {
    :ambiguous(_) => :omitted(:ambiguous)
    :no_fit => :omitted(:no_fit)
    :settled if not finding.leaders[0].format.order.has_year => :omitted(:no_year)
    // It's isolated so that a copy that's too large for memory doesn't cost the log its report.
    :settled => tasks.isolated(
      () => Draft.ready(Frozen.of(add_column(log, records, finding)))
    ) catch stop {
      :stopped("{stop}")
    }
  }
}
