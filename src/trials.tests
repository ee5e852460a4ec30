import ./strptime { Strptime }

fn try_format(pattern: Str, text: Str, year: Year? = none) -> Trial {
  format = formats.candidate(pattern)
  var trial = Trial.new(format, year)
  for record in logs.parse(text).records {
    trial.observe(record, Strptime.parse(pattern, [format.for_strptime(record.stamp)])[0])
  }

  trial
}

test "a format that reads every timestamp in order stands" {
  trial = try_format("%d/%m/%Y", "30/04/2019\n30/04/2019\n01/05/2019")
  expect trial.stands()
  expect trial.readings.map(reading => "{reading.date}")
    == ["2019-04-30", "2019-04-30", "2019-05-01"]
}

test "a timestamp that doesn't match breaks a format" {
  expect try_format("%m/%d/%Y", "12/04/2019\n13/04/2019").breaks
    == [Break { index: 1, fault: :no_match }]
}

test "text that's left unread breaks a format" {
  expect try_format("%d/%m/%y", "03/04/2019").breaks == [Break { index: 0, fault: :unread(8) }]
  expect try_format("%d/%m/%Y %H:%M", "03/04/2019 01:00 PM").breaks
    == [Break { index: 0, fault: :unread(16) }]
}

test "a date that doesn't exist breaks a format" {
  expect try_format("%d/%m/%Y", each("29/02/2019", "31/04/2019", "03/04/19")).breaks
    == [Break { index: 0, fault: :unreal }]
}

test "a packed date needs all of its digits" {
  expect try_format("%Y%m%d", "190425").breaks == [Break { index: 0, fault: :no_match }]
  expect try_format("%y%m%d", "190425").stands()
}

test "hour 24 isn't real unless both of its days are" {
  stamp = each("2019043124", "2019022924", "1899123124", "2099123124")
  expect try_format("%Y%m%d%H", stamp).breaks == [Break { index: 0, fault: :unreal }]
}

test "no time after 24:00:00 matches" {
  clock = each("240001", "240100", "241000", "250000")
  expect try_format("%Y%m%d%H%M%S", "20190413{clock}").breaks
    == [Break { index: 0, fault: :no_match }]
}

test "text after hour 24 is left unread, as after any hour" {
  expect try_format("%Y%m%d%H", "2019041324Z").breaks == [Break { index: 0, fault: :unread(10) }]
}

test "a space in the pattern has to be in the timestamp too" {
  expect try_format("%b %d %y", "Mar 2019").breaks == [Break { index: 0, fault: :no_match }]
  expect try_format("%b %d %y", "Mar 20, 19").stands()
}

test "a space elsewhere in a timestamp doesn't stand in for the pattern's" {
  (pattern, stamp) = each(
    ("%b %d %y %H:%M%z", "Mar 2019 12:00 +1200"),
    ("%d/%b/%y %H:%M:%S%z", "13/Apr/2019:13:05 -03:30"),
    ("%d/%m/%y %H:%M", "13/04/ 1912:00"),
  )

  expect try_format(pattern, stamp).breaks == [Break { index: 0, fault: :no_match }]
}

test "a clock reset is one break, which names the record before it" {
  trial = try_format("%d/%m/%Y", "03/04/2019\n04/04/2019\n01/01/2000\n02/01/2000")
  [Break { index: 2, fault: :backward(to, after) }] = trial.breaks else panic("not one step back")
  expect "{to.date}" == "2000-01-01" and "{after.reading.date}" == "2019-04-04" and after.index == 1
}

test "breaks are all counted, and the first few are kept" {
  trial = try_format("%d/%m/%Y", "03/04/2019x\n".repeat(25))
  expect trial.break_count == 25 and trial.misfit == 25
  expect trial.breaks.map(kept => Int(kept.index)) == [0, 1, 2, 3, 4, 5, 6, 7, 8, 9]
}

fn Trial.dates(self) -> List<Text> { @readings.map(reading => "{reading.date}") }

test "a given year is the first timestamp's, and goes up at each New Year" {
  expect try_format("%d/%m", "31/12\n01/01\n01/01\n13/09\n29/02", year: 2018).dates()
    == ["2018-12-31", "2019-01-01", "2019-01-01", "2019-09-13", "2020-02-29"]
}

test "a format that has its own year takes no notice of a given one" {
  expect try_format("%d/%m/%y", "31/12/99\n01/01/03", year: 2018).dates()
    == ["1999-12-31", "2003-01-01"]
}

test "New Year is at the same steps in a common year as in a leap year" {
  year: Year = each(2019, 2020)
  expect try_format("%d/%m %H:%M", "02/07 00:01\n01/01 00:00", year).dates()
    == ["{year}-07-02", "{year + 1}-01-01"]
  expect try_format("%d/%m %H:%M", "02/07 00:00\n01/01 00:00", year).breaks
    is [Break { index: 1, fault: :backward(_, _) }]
}

test "a step into the year before is at 350 days in UTC, in a common year as in a leap year" {
  year: Year = each(2019, 2020)
  expect try_format("%d/%m %H:%M%z", "01/01 00:00Z\n16/12 01:00+0100", year).dates()
    == ["{year}-01-01", "{year}-12-16"]
  [Break { index: 1, fault: :backward(to, _) }] = try_format(
    "%d/%m %H:%M%z",
    "01/01 00:00Z\n15/12 23:01-0100",
    year,
  ).breaks else panic("no step back")
  expect "{to.date}" == "{year - 1}-12-15"
}

test "a date that isn't real in its given year breaks a format" {
  (log, year) = each(
    ("28/02\n29/02", 1900),
    ("31/12\n29/02", 2020),
    ("31/12\n01/01", 2099),
    ("01/01\n31/12", 1900),
  )
  expect try_format("%d/%m", log, Year(year)).breaks == [Break { index: 1, fault: :unreal }]
}

test "New Year is counted at a date that isn't real in that year" {
  // 1 July isn't far enough behind 1 December to show it.
  expect try_format("%d/%m", "01/12\n29/02\n01/07", year: 2018).breaks
    == [Break { index: 1, fault: :unreal }]
}

test "a timestamp that isn't read whole doesn't move the year" {
  log = each("31/12x\n05/03\n04/03\n", "05/01\n31/12x\n04/01\n", "05/12\n01/01x\n04/12\n")
  [_, Break { index: 2, fault: :backward(to, after) }] =
    try_format("%d/%m", log, year: 2018).breaks else panic("no step back")
  expect to.date.year == 2018 and after.reading.date.year == 2018
}

test "with a given year, a change of offset is backward just if it really is" {
  (log, stands_in_2019, stands_in_2020) = each(
    ("31/12 23:30-0200\n01/01 00:30+0000", false, false),
    ("28/02 23:30-0200\n01/03 00:30+0000", false, true),
    ("01/03 00:30+1300\n28/02 23:45+1200", true, false),
  )

  expect try_format("%d/%m %H:%M%z", log, year: 2019).stands() == stands_in_2019
  expect try_format("%d/%m %H:%M%z", log, year: 2020).stands() == stands_in_2020
}
