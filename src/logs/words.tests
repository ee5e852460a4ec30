import ../formats
import ../loggers { start, write }
import ../logs { parse, stamps, tried }

test "a timestamp is a date and its clock, whatever separates them from the measurements" {
  line = each(
    "03/04/2019 12:00",
    "03/04/2019 12:00,-23.5",
    "03/04/2019,12:00,-23.5",
    "  03/04/2019   12:00 -23.5 980",
    "03/04/2019\t12:00\t7",
    "03/04/2019;12:00;-23,5",
    "\"03/04/2019 12:00\",1",
    "[03/04/2019 12:00] door open",
    "17,03/04/2019 12:00,-23.5",
    "\u{feff}03/04/2019 12:00|OK",
  )

  expect stamps(line) == ["03/04/2019 12:00"]
}

test "a dash counts as a space only between spaces, and before a clock that has a colon" {
  expect stamps("Mon Apr 1 - 12:00:00 2019") == ["Mon Apr 1 12:00:00 2019"]
  expect stamps("100000,13.04.19 - 12:00") == ["13.04.19 12:00"]

  rest =
    each(", - 12:00", " -\t12:00", " -12:00", " -- 12:00", " - 12.00.00", " - 120000", " - a:b")
  expect stamps("20190413{rest}") == ["20190413"]
}

test "a colon parts words only after a digit, AM, PM or Z, and never before a digit" {
  whole = each("03/04/19", "Apr 3", "2019 Apr 3", "03/04/19 1:05pm", "03/04/19 1:05 P.M.")
  expect stamps("{whole}: door") == [whole]

  damaged =
    each("03/04/19:1", "03/04/19 12:00x:", "03/04/19 12:00MEZ:", "03/04/19 12:00Z:5", "3-Apr:")
  expect stamps("{damaged} door") == [damaged]
  expect stamps(each(":03/04/19", ": 03/04/19", " : 03/04/19", "PM: 03/04/19")) == []
  expect stamps("03/04/19:: 12:00") == ["03/04/19"]
}

test "a colon after PM or Z parts nothing if that would drop a clock of an unknown shape" {
  stamp = each("13/04/2019 5PM:", "20190413 1305Z:")
  expect stamps("{stamp} door") == [stamp]
}

test "one or two digits and a colon, just after a date, start a clock" {
  date = each("13/04/2019", "13 Apr", "Apr 13", "Apr 13 19", "Sat 13 Apr 2019", "20190413")
  clock = each("1:", "12:", "12:xx", "12::00")
  expect stamps("{date}{each(" ", ",", " - ")}{clock} {each("5", "May")}") == ["{date} {clock}"]
}

test "two digits and a colon start a clock even after a date's colon, but three digits don't" {
  expect stamps("13/04/2019: 12: 5") == ["13/04/2019 12:"]
  expect stamps("13/04/2019 123: 5") == ["13/04/2019"]
}

test "two digits and a colon start no clock after a record number that can't be a packed date" {
  expect stamps("{each("", "7,", "1000000,", "1551700800,")}13: Apr 2019") == ["13 Apr 2019"]
}

test "a colon doesn't part the words that are passed over" {
  name = each("AWS3:", "AWS3:north", "7:ok", ":", "PM:x")
  expect parse("{name} 03/04/19: 5", skip: 1).records.map(record => record.stamp) == ["03/04/19"]
}

test "words before the timestamp can be passed over" {
  expect parse("AWS-3,ok,03/04/19,5\nAWS-3", skip: 2).records.map(record => record.stamp)
    == ["03/04/19"]
}

// A clock also helps to tell a long record number from a date, and a year from a measurement.
test "every candidate's timestamp is the same with a dash before its clock" {
  number = each("", "7,", "190304,")
  dash = each(" - ", "  -   ")
  var changed = List<Text>()
  for format in formats.candidates {
    pattern = format.pattern
    at = pattern.bytes.find_bytes(" %H:") else pattern.bytes.find_bytes(" %I:") else continue
    for date in ["{pattern[..at]}", pattern[..at].replace(" %y", ",%y")] {
      plain = write("{number}{date}{pattern[at..]},-23.5", Moment.from_seconds(start))
      dashed = write("{number}{date}{dash}{pattern[at + 1..]},-23.5", Moment.from_seconds(start))
      if parse(dashed).records[0].stamp != parse(plain).records[0].stamp { changed.push(dashed) }
    }
  }

  expect changed == []
}

// Whether a colon here would come after a day, a month's name and what could be an hour. It's
// worked out from the format and not from the line.
fn may_end_with_hour(pattern: Str) -> Bool { pattern is "%d %b %y" | "%b %d %y" | "%y %b %d" }

test "a colon parts any two words of any candidate's line as a semicolon does" (
  seconds: u32,
  value: i16,
) {
  set_time_limit(120s)
  moment = Moment.from_seconds(seconds)
  var changed = List<Text>()
  for format in formats.candidates {
    words =
      "7 {format.pattern} {value}".replace("%z", ["Z", "%z", " %z"][seconds % 3]).split(' ').list()
    for at in 1..words.size {
      pattern = words[..at].join(" ")
      if pattern.ends_with("%a")
          or pattern.ends_with("%b")
          or may_end_with_hour(pattern.trim_prefix("7 ")) {
        continue
      }

      head = write(pattern.replace("7 %", "7,%"), moment)
      for tail in [" {write(words[at..].join(" "), moment)}", "", "door", "-1200"] {
        line = "{head}:{tail}"
        if tried(parse(line)) != tried(parse("{head};{tail}")) { changed.push(line) }
      }
    }
  }

  expect changed == []
}
