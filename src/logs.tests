// The timestamps that are found in a log.
pub fn stamps(text: Str) -> List<Text> { parse(text).records.map(record => record.stamp) }

// All that a log's verdict and dates depend on.
pub fn tried(logbook: Logbook) -> List<(Int, Text, Int)> {
  logbook.records.map(record => (record.number, record.stamp, Int(record.nanos)))
}

test "headers and comments are skipped, and lines keep their numbers" {
  ending = each("\n", "\r\n", "\r", "\r\r\n")
  text = ["Date,Temp", "03/04/19,1", "", "# 13/04/19", "May be iced", "04/04/19,2", ""].join(ending)
  logbook = parse(text)
  expect logbook.records.map(record => record.number) == [2, 6]
  expect logbook.records[1].line == "04/04/19,2"
  expect logbook.skipped == [1, 4, 5]
}

table Piece | text: Str {
  date      | "03/04/19"
  clock     | "12:00:00"
  number    | "7"
  month     | "Mar"
  weekday   | "Mon"
  offset    | "+1200"
  dot       | "."
  space     | " "
  comma     | ","
  accent    | "é"
  zero      | "\0"
  line_end  | "\n"
}

test "every line that isn't blank is a record or is listed as skipped" (pieces: List<Piece>) {
  text = pieces.map(piece => piece.text).join("")
  logbook = parse(text)
  var expected = List<Int>()
  for index, line in text.lines() {
    if not line.is_blank() { expected.push(index + 1) }
  }

  expect (logbook.records.map(record => record.number) + logbook.skipped).sorted() == expected
}
