import ./findings
import ./logs

// The dates of a settled log, as its copy has them.
fn iso_times(log: Str) -> List<Text> {
  records = logs.parse(log).records
  finding = findings.investigate(formats.candidates, records)
  expect finding.verdict == :settled
  dates = finding.leaders[0].readings
  column = Column.of(finding.leaders.map(fit => fit.format), dates, records[0].line)
  dates.map(date => column.iso_time(date))
}

test "a date has a clock and an offset only if its format has them" {
  (stamp, expected) = each(
    ("Apr 13, 2019", "2019-04-13"),
    ("13/04/2019 00:00", "2019-04-13T00:00:00"),
    ("13/04/2019 1:05 PM", "2019-04-13T13:05:00"),
    ("20191231 235960", "2019-12-31T23:59:60"),
    ("13/04/2019 12:00Z", "2019-04-13T12:00:00+00:00"),
    ("13/04/2019 12:00 -0000", "2019-04-13T12:00:00+00:00"),
    ("13/04/2019 12:00 -0030", "2019-04-13T12:00:00-00:30"),
    ("13/04/2019 00:00+14", "2019-04-13T00:00:00+14:00"),
    ("1551700800", "2019-03-04T12:00:00+00:00"),
  )

  expect iso_times(stamp) == [expected]
}

test "all of a log's dates have the fewest digits after the seconds that lose nothing" {
  (fractions, expected) = each(
    (["", ".000", ".0"], ["", "", ""]),
    (["", ".250", ".500"], [".00", ".25", ".50"]),
    ([".05", ".1", ".999"], [".050", ".100", ".999"]),
    (["", ".000000001", ".5"], [".000000000", ".000000001", ".500000000"]),
  )

  expect iso_times(fractions.map(fraction => "13/04/2019 12:00:00{fraction}\n").join(""))
    == expected.map(fraction => "2019-04-13T12:00:00{fraction}")
}

test "the separator is a tab, or else a semicolon, a bar, a comma or a space" {
  (line, expected) = each(
    ("13/04/2019,1|2;3\t4", "\t"),
    ("13/04/2019,1|2;3", ";"),
    ("13/04/2019,1|2", "|"),
    ("Apr 13, 2019 1", ","),
    ("13/04/2019 1", " "),
    ("13/04/2019", " "),
  )

  expect guess_separator(line) == expected[0]
}
