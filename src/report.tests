import ./formats

// The headline and the evidence for a log that has timestamps.
pub fn on_log(log: Str, lists_all: Bool = false) -> Text {
  logbook = logs.parse(log)
  finding = findings.investigate(formats.candidates, logbook.records)
  "{headline(finding)}\n{evidence(finding, logbook, lists_all)}"
}

test "formats that are equally close are all shown, each with its own breaks" {
  expected = """
    NO FORMAT FITS
      3 timestamps
      tied for closest: %d/%m/%Y (day, month, year), which breaks on 1 line
        line 3: 04/14/2019
          doesn't match
      tied for closest: %m/%d/%Y (month, day, year), which breaks on 1 line
        line 2: 13/04/2019
          doesn't match
    """

  expect on_log("03/04/2019\n13/04/2019\n04/14/2019").starts_with(expected)
}

test "a long list of breaks or of skipped lines is cut short, and says so" {
  shown = on_log("13/04/2019x\nnote\n".repeat(12))
  expect shown.contains("12 lines with none (line 2, 4, 6, 8, 10, 12, 14, 16, 18, 20, ...)")
  expect shown.contains("line 19: 13/04/2019x\n      leaves \"x\" unread\n    and 2 more\n")
}

test "the counts are of the whole log, and not just of the lines that are listed" {
  count = each(11, 12, 25, 266)
  shown = on_log("13/04/2019x\nnote\n".repeat(count))
  expect shown.lines()[1].starts_with("  {count} timestamps, and {count} lines with none (")
  expect shown.contains(", which breaks on {count} lines\n")
  expect shown.contains("\n    and {count - 10} more\n")
}

test "a long line is quoted in part, and never cut inside a character" {
  expect on_log("13/04/2019\t{"é".repeat(60)}")
    .contains("ruled out by line 1: 13/04/2019 {"é".repeat(54)}...\n")
}

test "a damaged log is reported on, and can't send codes to the terminal" (
  position: u16,
  new_byte: u8?,
) {
  var log = copy "n\n1,03/04/19 1:00:00.5 PM\n2,Mon 4 Mar 2019 12:00 +1200 \x1b[2J\n".bytes
  index = Int(position) % log.size
  if new_byte is some(byte) { log[index] = byte } else { log.truncate(index) }
  text = log.utf8_lossy()
  if logs.parse(text).records.is_empty() { return }  // Then there's no evidence to show.
  expect on_log(text, lists_all: true).bytes.all(byte => byte >= ' ' or byte == '\n')
}
