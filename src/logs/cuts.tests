import ../logs { parse, stamps }

test "a short last timestamp is tried if its line has an ending, or if it's the only one" {
  ending = each("\n", "\r\n", "\r", "\n ", "\nend")
  expect stamps("12/04/19,6\n13/04/1{ending}") == ["12/04/19", "13/04/1"]
  expect stamps("Date,Temp\n13/04/1") == ["13/04/1"]
}

test "a last timestamp is compared with the one before, whatever else is on or between their lines" {
  logbook = parse("AWS-3,9/4/19,5\nAWS-3,10/4/19,6\nAWS-3,note\n\nAWS-3,1/5/19,-23.5", skip: 1)
  expect logbook.records.map(record => record.number) == [1, 2] and logbook.skipped == [3, 5]
  expect stamps("10/4/19,5\n1/5/19,6\n2/5/19") == ["10/4/19", "1/5/19", "2/5/19"]
}

test "a whole last line isn't cut off for lacking what only looked like part of the others" {
  text = each(
    "20190413,101325\n20190414,101301\n20190415,101287",
    "Dec 13 12:00:00 2048\nDec 13 13:00:00 1990\nDec 13 14:00:00 2104",
    "03/04 12:00 -1200\n03/04 13:00 -1187",
    "20190413,101287\n20190414,101301\n20190415,5",
  )

  expect stamps(text) == stamps("{text}\n")
}

test "a record number changes nothing about a cut, even if the timestamps vary in length" {
  (first, second) = each(("May 3", "September 13"), ("9/4/19", "10/10/19"), ("3 May", "13 August"))
  for size in 0..=second.size {
    expect stamps("30,{first},5\n31,{second[..size]}") == stamps("{first},5\n{second[..size]}")
  }
}

test "a damaged clock such as 13:xx counts in full toward a last timestamp's length" {
  expect stamps("13/04/19 12:00\n13/04/19 13:xx") == ["13/04/19 12:00", "13/04/19 13:xx"]
  expect stamps("13/04/19 12:\n13/04/19 13:") == ["13/04/19 12:", "13/04/19 13:"]
}
