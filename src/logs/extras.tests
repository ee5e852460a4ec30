import ../formats
import ../loggers { Joint, start, write }
import ../logs { parse, stamps }

test "a year follows the clock only after spaces alone, and a date of a day and a month's name" {
  whole = each("Dec 13 12:00:00 1900", "13 December 1:00 PM 2099", "Dec 13 12:00 2019 +1200")
  expect stamps("{whole} 5") == [whole]

  (stamp, rest) = each(
    ("Dec 13 12:00:00", " 1899"),
    ("Dec 13 12:00:00", " 2100"),
    ("Dec 13 12:00:00", " 2019.5"),
    ("Dec 13 12:00:00", " 19"),
    ("Dec 13 12:00:00", ", 2019"),
    ("Dec 13 12:00:00", "\t2019"),
    ("Dec 13 19 12:00:00", " 2019"),
    ("Dec 2019 12:00:00", " 2019"),
    ("Dec-13 12:00:00", " 2019"),
    ("13/12 12:00:00", " 2019"),
    ("Mon 13/12 12:00:00", " 2019"),
  )

  expect stamps("{stamp}{rest}") == [stamp]
}

test "a packed clock is a real time of day in six digits, just after a date of six or eight" {
  whole = each("190413 000000", "20190413 235960", "20190413 010500 PM", "20190413 130500 +1200")
  expect stamps("{whole} 5") == [whole]

  column = each("240000", "236000", "235961", "1305", "1305000", "1305.5", "+13050", "5,130500")
  expect stamps("20190413,{column}") == ["20190413"]

  date = each("2019041", "2019041313", "13/04/19", "13 Apr 2019")
  expect stamps("{date},130500") == [date]
}

test "six digits are no packed clock if what's joined to them isn't a fraction, AM, PM or a zone" {
  tail = each("Pa", "Zn", ".", ".5hPa", ".Z", "-", "-7890", "-101400", "+15", "Z.5", "PMT", "é")
  expect stamps("20190413,101325{tail}") == ["20190413"]
}

test "a packed clock with its own zone ends at a colon, and takes no second offset" {
  stamp = "20190413 {each("130500Z", "130500.5Z", "130500+1200")}"
  expect stamps("{stamp}{each(": door", " +1200")}") == [stamp]
}

test "a year or a packed clock counts if nine timestamps in ten have one, wherever they are" {
  (plain, extra, other) = each(
    ("Dec 13 12:00", "2019", "2104"),
    ("20190413", "101325", "101287"),
    ("20190413", "101325.5", "101287.5"),
  )
  (having, lacking, counts) = each((9, 1, true), (8, 1, false), (18, 2, true), (26, 3, false))
  before = each(0, 4, having)
  columns =
    List.filled(before, extra) + List.filled(lacking, other) + List.filled(having - before, extra)
  text = columns.map(column => "note\n{plain} {column}\n").join("")
  expect stamps(text)
    == columns.map(column => if counts and column == extra { "{plain} {extra}" } else { "{plain}" })
}

test "a measurement that looks like an offset isn't taken for one" {
  expect stamps("03/04 12:00 -1187\n03/04 13:00 -1200\n03/04 14:00 -1213")
    == ["03/04 12:00", "03/04 13:00", "03/04 14:00"]
}

test "an offset that can't be a depth in the next column is still an offset" {
  (gap, offset) =
    each((",", "-0930"), (",", "-10:00"), (";", "+1200"), (" ", "-1400"), ("] [", "-1000"))
  expect stamps("03/04 12:00{gap}{offset}") == ["03/04 12:00 {offset}"]
}

test "an offset that follows a measurement doesn't count toward most of the timestamps" {
  text = "Dec 13 12:00 2048 +1200\nDec 13 13:00 1990 +1200\nDec 13 14:00 +1200\n"
  expect stamps(text) == ["Dec 13 12:00", "Dec 13 13:00", "Dec 13 14:00"]
}

test "a packed clock is kept whole, with any fraction, AM or PM, and zone joined to it" (
  seconds: u32,
  fraction: u32,
  joint: Joint,
) {
  for pattern in ["%d%m%Y %H%M%S", "%y%m%d %H%M%S"] {
    for digits in ["", ".{fraction}"] {
      for half in ["", "%p", "pm", "a.m."] {
        for zone in ["", "Z", "+12", "-1000", "+0545", "-03:30"] {
          stamp = write("{pattern}{digits}{half}{zone}", Moment.from_seconds(seconds))
          line = "{stamp.replace(" ", joint.text)},5\n"
          expect parse(line).records[0].stamp == stamp

          // It counts toward nine in ten, so the other line's clock is kept too.
          expect parse("{line}190413 130500\n").records[1].stamp == "190413 130500"
        }
      }
    }
  }
}

test "no candidate with a day, a month's name and a clock drops a year that follows them" {
  var dropped = List<Text>()
  for format in formats.candidates {
    pattern = format.pattern
    is_named = pattern.starts_with("%b %d ") or pattern.starts_with("%d %b ")
    if format.order.has_year or not is_named { continue }
    line = write("{pattern} %Y", Moment.from_seconds(start))
    if not parse(line).records[0].stamp.ends_with(" 2019") { dropped.push(line) }
  }

  expect dropped == []
}
