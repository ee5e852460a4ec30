fn dated(log: [u8], skip: Size = 0) -> List<u8> {
  text = padding.trim(log).utf8_lossy()
  (records, finding) = findings.settle(text, skip)
  add_column(log, records, finding)
}

test "each kind of line gets its own kind of cell, and keeps its ending" {
  ending = each("\n", "\r\n", "\r", "\r\r\n", "\n\r")
  lines = [
    ("", ""),
    ("", "# hut 4"),
    ("iso_time,", "No;Date"),
    ("iso_time,", "units"),
    ("2019-04-13,", "1,13/04/2019"),
    ("", " \t\u{a0}"),
    ("NA,", " # indented"),
    ("2019-04-14,", "  2\t14/04/2019"),
    ("2019-04-14,", "  2\t14/04/2019"),
    ("", ""),
    ("NA,", "3,15/04/2"),
  ]

  expect dated(lines.map(line => line.1).join(ending))
    == lines.map(line => "{line.0}{line.1}").join(ending).bytes
}

test "a byte order mark stays first, and a second one is part of the line" {
  (log, expected) = each(
    ("\u{feff}13/04/2019", "\u{feff}2019-04-13 13/04/2019"),
    ("\u{feff}# a\n13/04/2019", "\u{feff}# a\n2019-04-13 13/04/2019"),
    ("\u{feff}\n13/04/2019", "\u{feff}\n2019-04-13 13/04/2019"),
    ("\u{feff}\u{feff}a\n13/04/2019", "\u{feff}iso_time \u{feff}a\n2019-04-13 13/04/2019"),
    ("13/04/2019\n\u{feff}a", "2019-04-13 13/04/2019\nNA \u{feff}a"),
  )

  expect dated(log) == expected.bytes
}

test "bytes that aren't UTF-8 are kept" {
  odd: List<u8> = [0xb0, 0, 0xe2, 0x82]
  expect dated(concat([odd, "\n13/04/2019,", odd, "\r", odd]))
    == concat(["iso_time,", odd, "\n2019-04-13,13/04/2019,", odd, "\rNA,", odd])
}

test "only the bytes 0x00 and 0xFF at the very end are padding" {
  odd: List<u8> = [0, 0xff, 0]
  expect dated(concat(["13/04/2019\n", odd, "\n", odd]))
    == concat(["2019-04-13 13/04/2019\nNA ", odd, "\n", odd])
}

test "a timestamp after a skipped word that starts with # gets its date" {
  expect dated("#id date\n#7 13/04/2019\n#7 14/0", skip: 1)
    == "#id date\n2019-04-13 #7 13/04/2019\n#7 14/0".bytes
}

// Takes the column out of a copy as its reader would, without the log or the program's help.
fn without_column(copied: [u8], separator: u8) -> List<u8> {
  var log = List<u8>(), is_line_start = true, is_in_column = false
  for at, byte in copied {
    if is_line_start { is_in_column = byte is '0'..='9' | 'i' | 'N' }
    if not is_in_column { log.push(byte) }
    if byte == separator { is_in_column = false }
    is_line_start = byte is '\r' | '\n' or copied[..=at] == "\u{feff}".bytes
  }

  log
}

// Parts of a log that can come in any order, and leave it settled.
type Piece = record | lf | cr | space | hash | mark | word | stray(u8)
type Pieces = List<Piece> where it.size <= 24

test "taking the column out gives back the log, and each date is on its own line" (
  ahead: Pieces,
  behind: Pieces,
) {
  set_time_limit(120s)
  var log = List<u8>(), count = 0
  for piece in ahead + [Piece.record] + behind {
    match piece {
      :record => {
        if log.last() is some(last) and last is not '\r' | '\n' { log.push('\n') }
        log.extend("13/04/2019 12:{count.zero_pad(2)};x")
        count += 1
      }
      :lf => log.push('\n')
      :cr => log.push('\r')
      :space => log.push(' ')
      :hash => log.push('#')
      :mark => log.extend("\u{feff}")
      :word => log.extend("NA;")
      :stray(byte) => log.push(byte | 0x80)
    }
  }

  copied = dated(log)
  expect without_column(copied, ';') == log
  expect copied.utf8_lossy().count("2019-04-13T") == count
  for minute in List.filled_by(count, number => number.zero_pad(2)) {
    expect copied.contains("2019-04-13T12:{minute}:00;13/04/2019 12:{minute};x")
  }
}
