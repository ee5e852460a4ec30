import ../formats { Format }
import ../loggers { start, write }
import ../logs { Record, parse, stamps }

test "all the words of a timestamp are kept, and no measurement" {
  stamp = each(
    "03/04",
    "03/04/19",
    "20190304",
    "03.04.2019 12.00.00",
    "03/04/2019 1:00:00 PM",
    "03/04/2019 1:00 p.m.",
    "4 Mar 2019 12:00",
    "March 4 2019",
    "Mar-04-2019",
    "Mar 4 12:00:00",
    "Mon Mar 4 12:00:00 2019",
    "Mon 4 Mar 2019 12:00:00 +1300",
    "2019-03-04T12:00:00Z",
    "2019-03-04T12:00:00 -03:30",
  )

  expect stamps("{stamp} 12 3.5") == [stamp]
}

test "a damaged timestamp is kept whole, so that it can rule formats out" {
  expect stamps("03/0?/2019 12:00xx,5") == ["03/0?/2019 12:00xx"]
  expect stamps("17,03/0?.2019 12:00xx,5") == ["03/0?.2019 12:00xx"]
}

test "a year in the next column is kept if it looks like one, or if a clock follows it" {
  expect stamps(each("Apr 13,2019,5", "\"Apr 13\"\t2019")) == ["Apr 13 2019"]
  expect stamps("13 Apr, 1999") == ["13 Apr 1999"]
  expect stamps("Apr 13, 19,5") == ["Apr 13 19"]
  expect stamps("Apr 13, 2562") == ["Apr 13 2562"]
  expect stamps("13 Apr,19,12:00,5") == ["13 Apr 19 12:00"]
  expect stamps("13 Apr,12:00,5") == ["13 Apr 12:00"]
}

test "a word in the next column may have any characters" {
  expect stamps(each("Mar 7,.é.", "Mar 7,5°C")) == ["Mar 7"]
}

test "a fraction of a second is set apart" {
  records = parse("2019-03-04T12:00:00.25+01:00\n04.03.2019 12:00:00.000000001").records
  expect records.map(record => record.stamp) == ["2019-03-04T12:00:00+01:00", "04.03.2019 12:00:00"]
  expect records.map(record => Int(record.nanos)) == [250_000_000, 1]
}

test "each record keeps its own fraction" (millis: List<u8>) {
  text = millis.map(milli => "03/04/19 12:00:00.{Int(milli).zero_pad(3)},-23.5\n").join("")
  expect parse(text).records.map(record => Int(record.nanos))
    == millis.map(milli => Int(milli) * 1_000_000)
}

test "a dot stays in the timestamp unless it's between the seconds and one to nine digits" {
  stamp = each("03/04/19 12:00.5", "03/04/19 12:00:00.", "03/04/19 12:00:00.1234567890")
  expect stamps(stamp) == [stamp]
}

test "digits after the seconds are a fraction only between a bare comma and spaces before PM" {
  rest = each(
    ",250",
    ",250,PM",
    ",250\tPM",
    ",250PM",
    ",250 PM10",
    ",250 p.",
    ", 250 PM",
    ";250 PM",
    ",2.5 PM",
  )
  expect parse("03/04/19 01:05:09{rest}").records
    is [Record { stamp: "03/04/19 01:05:09", nanos: 0, .. }]
}

test "a comma's fraction follows only the seconds" {
  stamp = "03/04/19 {each("15:00", "15:00+01:00", "15:00:00Z")}"
  expect stamps("{stamp},3 PM check") == [stamp]
  expect parse("03/04/19 15:00:00.5,3 PM check").records
    is [Record { stamp: "03/04/19 15:00:00", nanos: 500_000_000, .. }]
}

test "p. m. is part of a timestamp only if it's whole" {
  stamp = "20190413 {each("1:05 ", "1:05", "010500 ", "010500")}p. m."
  expect stamps("{stamp} 5") == [stamp]
  expect stamps("03/04/19 1:05 {each("p. 5", "p.,m.", "m.", "5p. m.")}") == ["03/04/19 1:05"]
}

// README.md's limits on a measurement, which are worked out here from the format and not the line.
fn may_be_measured(format: Format, gap: Str, value: Int) -> Bool {
  pattern = format.pattern
  if pattern == "%b %d" and gap == ", " and "{value}".size is 2 | 4 and value > 0 { return false }
  if pattern is "%d %b" | "%b %d" { return not 1900 <= value <= 2099 }
  if gap != "] " { return true }  // Every other gap has a comma, a semicolon, a tab or a bar.
  looks_like_offset = 1000 <= -value <= 1400 and -value % 100 is 0 | 30 | 45
  has_clock = pattern.contains(":") or pattern.ends_with("%H.%M.%S") or pattern.ends_with(" %H%M%S")
  not (looks_like_offset and has_clock and not pattern.ends_with("%z"))
}

test "every candidate's timestamp is the same whatever is measured in the next column" (
  drawn: i16,
) {
  var changed = List<Text>()
  for format in formats.candidates {
    stamp = write(format.pattern, Moment.from_seconds(start))
    for gap in [",", ", ", ";", "\t", " | ", "\",\"", "] "] {
      for value in [Int(drawn), drawn % 100, drawn % 15 * 100, -1000, -1245, -1400] {
        if not may_be_measured(format, gap, value) { continue }
        line = "{stamp}{gap}{value}{gap}7"
        if parse(line).records[0].stamp != stamp { changed.push(line) }
      }
    }
  }

  expect changed == []
}
