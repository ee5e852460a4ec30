import ../formats
import ../loggers { start, write }
import ../logs { parse, stamps, tried }

test "a short last timestamp is tried if its line has an ending, or if it's the only one" {
  ending = each("\n", "\r\n", "\r", "\n ", "\nend")
  expect stamps("12/04/19,6\n13/04/1{ending}") == ["12/04/19", "13/04/1"]
  expect stamps("Date,Temp\n13/04/1") == ["13/04/1"]
}

test "a last timestamp is compared with the one before, whatever else is on or between their lines" {
  logbook = parse("AWS-3,9/4/19,5\nAWS-3,10/4/19,6\nAWS-3,note\n\nAWS-3,1/5/19,-23.5", skip: 1)
  expect logbook.records.map(record => record.number) == [1, 2] and logbook.skipped == [3, 5]
  expect stamps("10/4/19,5\n1/5/19,6\n2/5/19") == ["10/4/19", "1/5/19", "2/5/19"]
}

test "a whole last line isn't cut off for lacking what only looked like part of the others" {
  text = each(
    "20190413,101325\n20190414,101301\n20190415,101287",
    "Dec 13 12:00:00 2048\nDec 13 13:00:00 1990\nDec 13 14:00:00 2104",
    "03/04 12:00 -1200\n03/04 13:00 -1187",
    "20190413,101287\n20190414,101301\n20190415,5",
  )

  expect stamps(text) == stamps("{text}\n")
}

test "a record number changes nothing about a cut, even if the timestamps vary in length" {
  (first, second) = each(("May 3", "September 13"), ("9/4/19", "10/10/19"), ("3 May", "13 August"))
  for size in 0..=second.size {
    expect stamps("30,{first},5\n31,{second[..size]}") == stamps("{first},5\n{second[..size]}")
  }
}

test "a damaged clock such as 13:xx counts in full toward a last timestamp's length" {
  expect stamps("13/04/19 12:00\n13/04/19 13:xx") == ["13/04/19 12:00", "13/04/19 13:xx"]
  expect stamps("13/04/19 12:\n13/04/19 13:") == ["13/04/19 12:", "13/04/19 13:"]
}

// Cuts a log's second line at each of its bytes, and returns the logs that are misjudged. A line
// that lacks any of its timestamp has to be skipped, and one that has it all has to be tried.
fn misjudged_cuts(number: Str, first: Str, second: Str) -> List<Text> {
  head = "{number}{first},-23.5\n"
  line = "{number}{second},-2"
  without = tried(parse(head))
  whole = tried(parse("{head}{line}\n"))
  var misjudged = List<Text>()
  for size in 1..=line.size {
    text = "{head}{line[..size]}"
    logbook = parse(text)
    is_right = if size < number.size + second.size {
      tried(logbook) == without and logbook.skipped == [2]
    } else {
      tried(logbook) == whole and logbook.skipped == []
    }

    if not is_right { misjudged.push(text) }
  }

  misjudged
}

test "cutting any candidate's last timestamp short is the same as leaving its line out" {
  set_time_limit(120s)
  number = each(none, 31, 99_999, 190_304, 1_551_700_800)
  var misjudged = List<Text>()
  for format in formats.candidates {
    if number is some(value) and not record_numbers.may_be_numbered(format, value, :comma) {
      continue
    }

    stamp = write(format.pattern, Moment.from_seconds(start))
    misjudged.append(misjudged_cuts(number.map(value => "{value},") else "", stamp, stamp))
  }

  expect misjudged == []
}

test "a cut is caught in a timestamp with a fraction, dash, colon, separate offset or padding" {
  (first, second) = each(
    ("13/04/2019 12:00:00.25", "13/04/2019 12:00:00.75"),
    ("2019-04-13T12:00:00.25Z", "2019-04-13T12:00:00.75Z"),
    ("04/13/2019 01:05:09,250 PM", "04/13/2019 01:05:09,750 PM"),
    ("04/13/2019 01:05:09.250 PM", "04/13/2019 01:05:09,750 PM"),
    ("04/13/2019 1:05 p. m.", "04/13/2019 2:05 p. m."),
    ("13.04.19 - 12:00", "13.04.19 - 13:00"),
    ("13.04.19 - 12:00", "13.04.19 13:00"),
    ("13/04/2019 12:00 +1200", "13/04/2019 13:00 +1200"),
    ("13/04/2019,12:00,-03:30", "13/04/2019,13:00,-03:30"),
    ("Dec  9 12:00:00 2019", "Dec 10 12:00:00 2019"),
    ("Dec 31 12:00:00 2019", "Jan  1 12:00:00 2020"),
    ("13  Apr  19", "14  Apr  19"),
    ("Dec 13: 12:00:00 2019", "Dec 14: 12:00:00 2019"),
    ("Dec 13: 12:00:00", "Dec 14 12:00:00"),
  )

  expect misjudged_cuts(each("", "7,", "7: ", "190304,"), first, second) == []
}
