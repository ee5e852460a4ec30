// The timestamps that are found in a log.
pub fn stamps(text: Str) -> List<Text> { parse(text).records.map(record => record.stamp) }

test "all the words of a timestamp are kept, and no measurement" {
  stamp = each(
    "03/04",
    "03/04/19",
    "20190304",
    "03.04.2019 12.00.00",
    "03/04/2019 1:00:00 PM",
    "03/04/2019 1:00 p.m.",
    "4 Mar 2019 12:00",
    "March 4 2019",
    "Mar-04-2019",
    "Mar 4 12:00:00",
    "Mon Mar 4 12:00:00 2019",
    "Mon 4 Mar 2019 12:00:00 +1300",
    "2019-03-04T12:00:00Z",
    "2019-03-04T12:00:00 -03:30",
  )

  expect stamps("{stamp} 12 3.5") == [stamp]
}

test "a year in the next column is kept if it looks like one, or if a clock follows it" {
  expect stamps(each("Apr 13,2019,5", "\"Apr 13\"\t2019")) == ["Apr 13 2019"]
  expect stamps("13 Apr, 1999") == ["13 Apr 1999"]
  expect stamps("Apr 13, 19,5") == ["Apr 13 19"]
  expect stamps("Apr 13, 2562") == ["Apr 13 2562"]
  expect stamps("13 Apr,19,12:00,5") == ["13 Apr 19 12:00"]
  expect stamps("13 Apr,12:00,5") == ["13 Apr 12:00"]
}

test "a word in the next column may have any characters" {
  expect stamps(each("Mar 7,.é.", "Mar 7,5°C")) == ["Mar 7"]
}

test "a damaged timestamp is kept whole, so that it can rule formats out" {
  expect stamps("03/0?/2019 12:00xx,5") == ["03/0?/2019 12:00xx"]
  expect stamps("17,03/0?.2019 12:00xx,5") == ["03/0?.2019 12:00xx"]
}

test "a fraction of a second is set apart" {
  records = parse("2019-03-04T12:00:00.25+01:00\n04.03.2019 12:00:00.000000001").records
  expect records.map(record => record.stamp) == ["2019-03-04T12:00:00+01:00", "04.03.2019 12:00:00"]
  expect records.map(record => Int(record.nanos)) == [250_000_000, 1]
}

test "each record keeps its own fraction" (millis: List<u8>) {
  text = millis.map(milli => "03/04/19 12:00:00.{Int(milli).zero_pad(3)},-23.5\n").join("")
  expect parse(text).records.map(record => Int(record.nanos))
    == millis.map(milli => Int(milli) * 1_000_000)
}

test "digits after the seconds are a fraction only between a bare comma and spaces before PM" {
  rest = each(
    ",250",
    ",250,PM",
    ",250\tPM",
    ",250PM",
    ",250 PM10",
    ",250 p.",
    ", 250 PM",
    ";250 PM",
    ",2.5 PM",
  )
  expect parse("03/04/19 01:05:09{rest}").records
    is [Record { stamp: "03/04/19 01:05:09", nanos: 0, .. }]
}

test "a comma's fraction follows only the seconds" {
  stamp = "03/04/19 {each("15:00", "15:00+01:00", "15:00:00Z")}"
  expect stamps("{stamp},3 PM check") == [stamp]
  expect parse("03/04/19 15:00:00.5,3 PM check").records
    is [Record { stamp: "03/04/19 15:00:00", nanos: 500_000_000, .. }]
}

test "p. m. is part of a timestamp only if it's whole" {
  stamp = "20190413 {each("1:05 ", "1:05", "010500 ", "010500")}p. m."
  expect stamps("{stamp} 5") == [stamp]
  expect stamps("03/04/19 1:05 {each("p. 5", "p.,m.", "m.", "5p. m.")}") == ["03/04/19 1:05"]
}

test "anything else after a dot stays in the timestamp" {
  stamp = each("03/04/19 12:00.5", "03/04/19 12:00:00.", "03/04/19 12:00:00.1234567890")
  expect stamps(stamp) == [stamp]
}

test "a measurement that looks like an offset isn't taken for one" {
  expect stamps("03/04 12:00 -1187\n03/04 13:00 -1200\n03/04 14:00 -1213")
    == ["03/04 12:00", "03/04 13:00", "03/04 14:00"]
}

test "an offset that can't be a depth in the next column is still an offset" {
  (gap, offset) =
    each((",", "-0930"), (",", "-10:00"), (";", "+1200"), (" ", "-1400"), ("] [", "-1000"))
  expect stamps("03/04 12:00{gap}{offset}") == ["03/04 12:00 {offset}"]
}

test "such a clock counts in full toward a last timestamp's length" {
  expect stamps("13/04/19 12:00\n13/04/19 13:xx") == ["13/04/19 12:00", "13/04/19 13:xx"]
  expect stamps("13/04/19 12:\n13/04/19 13:") == ["13/04/19 12:", "13/04/19 13:"]
}

test "a year follows the clock only after spaces alone, and a date of a day and a month's name" {
  whole = each("Dec 13 12:00:00 1900", "13 December 1:00 PM 2099", "Dec 13 12:00 2019 +1200")
  expect stamps("{whole} 5") == [whole]

  (stamp, rest) = each(
    ("Dec 13 12:00:00", " 1899"),
    ("Dec 13 12:00:00", " 2100"),
    ("Dec 13 12:00:00", " 2019.5"),
    ("Dec 13 12:00:00", " 19"),
    ("Dec 13 12:00:00", ", 2019"),
    ("Dec 13 12:00:00", "\t2019"),
    ("Dec 13 19 12:00:00", " 2019"),
    ("Dec 2019 12:00:00", " 2019"),
    ("Dec-13 12:00:00", " 2019"),
    ("13/12 12:00:00", " 2019"),
    ("Mon 13/12 12:00:00", " 2019"),
  )

  expect stamps("{stamp}{rest}") == [stamp]
}

test "a packed clock is a real time of day in six digits, just after a date of six or eight" {
  whole = each("190413 000000", "20190413 235960", "20190413 010500 PM", "20190413 130500 +1200")
  expect stamps("{whole} 5") == [whole]

  column = each("240000", "236000", "235961", "1305", "1305000", "1305.5", "+13050", "5,130500")
  expect stamps("20190413,{column}") == ["20190413"]

  date = each("2019041", "2019041313", "13/04/19", "13 Apr 2019")
  expect stamps("{date},130500") == [date]
}

test "nothing else that's joined to six digits leaves them a packed clock" {
  tail = each("Pa", "Zn", ".", ".5hPa", ".Z", "-", "-7890", "-101400", "+15", "Z.5", "PMT", "é")
  expect stamps("20190413,101325{tail}") == ["20190413"]
}

test "a packed clock with its own zone ends at a colon, and takes no second offset" {
  stamp = "20190413 {each("130500Z", "130500.5Z", "130500+1200")}"
  expect stamps("{stamp}{each(": door", " +1200")}") == [stamp]
}

test "a year or a packed clock counts if nine timestamps in ten have one, wherever they are" {
  (plain, extra, other) = each(
    ("Dec 13 12:00", "2019", "2104"),
    ("20190413", "101325", "101287"),
    ("20190413", "101325.5", "101287.5"),
  )
  (having, lacking, counts) = each((9, 1, true), (8, 1, false), (18, 2, true), (26, 3, false))
  before = each(0, 4, having)
  columns =
    List.filled(before, extra) + List.filled(lacking, other) + List.filled(having - before, extra)
  text = columns.map(column => "note\n{plain} {column}\n").join("")
  expect stamps(text)
    == columns.map(column => if counts and column == extra { "{plain} {extra}" } else { "{plain}" })
}

test "an offset that follows a measurement doesn't count toward most of the timestamps" {
  text = "Dec 13 12:00 2048 +1200\nDec 13 13:00 1990 +1200\nDec 13 14:00 +1200\n"
  expect stamps(text) == ["Dec 13 12:00", "Dec 13 13:00", "Dec 13 14:00"]
}

test "headers and comments are skipped, and lines keep their numbers" {
  ending = each("\n", "\r\n", "\r", "\r\r\n")
  text = ["Date,Temp", "03/04/19,1", "", "# 13/04/19", "May be iced", "04/04/19,2", ""].join(ending)
  logbook = parse(text)
  expect logbook.records.map(record => record.number) == [2, 6]
  expect logbook.records[1].line == "04/04/19,2"
  expect logbook.skipped == [1, 4, 5]
}

test "a short last timestamp is tried if its line has an ending, or if it's the only one" {
  ending = each("\n", "\r\n", "\r", "\n ", "\nend")
  expect stamps("12/04/19,6\n13/04/1{ending}") == ["12/04/19", "13/04/1"]
  expect stamps("Date,Temp\n13/04/1") == ["13/04/1"]
}

test "a last timestamp is compared with the one before, whatever else is on or between their lines" {
  logbook = parse("AWS-3,9/4/19,5\nAWS-3,10/4/19,6\nAWS-3,note\n\nAWS-3,1/5/19,-23.5", skip: 1)
  expect logbook.records.map(record => record.number) == [1, 2] and logbook.skipped == [3, 5]
  expect stamps("10/4/19,5\n1/5/19,6\n2/5/19") == ["10/4/19", "1/5/19", "2/5/19"]
}

test "a whole last line isn't cut off for lacking what only looked like part of the others" {
  text = each(
    "20190413,101325\n20190414,101301\n20190415,101287",
    "Dec 13 12:00:00 2048\nDec 13 13:00:00 1990\nDec 13 14:00:00 2104",
    "03/04 12:00 -1200\n03/04 13:00 -1187",
    "20190413,101287\n20190414,101301\n20190415,5",
  )

  expect stamps(text) == stamps("{text}\n")
}

test "a record number changes nothing about a cut, even if the timestamps vary in length" {
  (first, second) = each(("May 3", "September 13"), ("9/4/19", "10/10/19"), ("3 May", "13 August"))
  for size in 0..=second.size {
    expect stamps("30,{first},5\n31,{second[..size]}") == stamps("{first},5\n{second[..size]}")
  }
}

table Piece | text: Str {
  date      | "03/04/19"
  clock     | "12:00:00"
  number    | "7"
  month     | "Mar"
  weekday   | "Mon"
  offset    | "+1200"
  dot       | "."
  space     | " "
  comma     | ","
  accent    | "é"
  zero      | "\0"
  line_end  | "\n"
}

test "every line that isn't blank is a record or is listed as skipped" (pieces: List<Piece>) {
  text = pieces.map(piece => piece.text).join("")
  logbook = parse(text)
  var expected = List<Int>()
  for index, line in text.lines() {
    if not line.is_blank() { expected.push(index + 1) }
  }

  expect (logbook.records.map(record => record.number) + logbook.skipped).sorted() == expected
}
