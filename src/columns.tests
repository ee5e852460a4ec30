import ./findings
import ./loggers { start, write }

// The dates of a settled log, as its copy has them.
fn iso_times(log: Str) -> List<Text> {
  (records, finding) = findings.settle(log)
  dates = finding.leaders[0].readings
  column = Column.of(finding.leaders.map(fit => fit.format), dates, records[0].line)
  dates.map(date => column.iso_time(date))
}

test "a date has a clock and an offset only if its format has them" {
  (stamp, expected) = each(
    ("Apr 13, 2019", "2019-04-13"),
    ("13/04/2019 00:00", "2019-04-13T00:00:00"),
    ("13/04/2019 1:05 PM", "2019-04-13T13:05:00"),
    ("20191231 235960", "2019-12-31T23:59:60"),
    ("13/04/2019 12:00Z", "2019-04-13T12:00:00+00:00"),
    ("13/04/2019 12:00 -0000", "2019-04-13T12:00:00+00:00"),
    ("13/04/2019 12:00 -0030", "2019-04-13T12:00:00-00:30"),
    ("13/04/2019 00:00+14", "2019-04-13T00:00:00+14:00"),
    ("1551700800", "2019-03-04T12:00:00+00:00"),
  )

  expect iso_times(stamp) == [expected]
}

test "each candidate with a year gives the ISO time that its logger meant, and no more of it" {
  (moment, hour_before) = (Moment.from_seconds(start + 46_800), Moment.from_seconds(start + 43_200))
  for format in formats.candidates.filter(candidate => candidate.order.has_year) {
    stamp = write(format.pattern, moment)
    var expected = "2019-12-31"
    if stamp != write(format.pattern, hour_before) { expected.add("T13:00:00") }
    if stamp.ends_with("+0000") or stamp == "{moment.seconds()}" { expected.add("+00:00") }

    dates = findings.find(stamp, [format]).leaders[0].readings
    expect Column.of([format], dates, stamp).iso_time(dates[0]) == expected
  }
}

test "all of a log's dates have the fewest digits after the seconds that lose nothing" {
  (fractions, expected) = each(
    (["", ".000", ".0"], ["", "", ""]),
    (["", ".250", ".500"], [".00", ".25", ".50"]),
    ([".05", ".1", ".999"], [".050", ".100", ".999"]),
    (["", ".000000001", ".5"], [".000000000", ".000000001", ".500000000"]),
  )

  expect iso_times(fractions.map(fraction => "13/04/2019 12:00:00{fraction}\n").join(""))
    == expected.map(fraction => "2019-04-13T12:00:00{fraction}")
}

test "the separator is a tab, or else a semicolon, a bar, a comma or a space" {
  (line, expected) = each(
    ("13/04/2019,1|2;3\t4", "\t"),
    ("13/04/2019,1|2;3", ";"),
    ("13/04/2019,1|2", "|"),
    ("Apr 13, 2019 1", ","),
    ("13/04/2019 1", " "),
    ("13/04/2019", " "),
  )

  expect guess_separator(line) == expected[0]
}
