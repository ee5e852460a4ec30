import ./strptime { Strptime }

fn try_format(pattern: Str, text: Str) -> Trial {
  format = formats.candidates.first_where(each_one => each_one.pattern == pattern)
    else panic("{pattern} isn't a candidate")

  var trial = Trial.new(format)
  for record in logs.parse(text).records {
    trial.observe(record, Strptime.parse(pattern, [record.stamp])[0])
  }

  trial
}

test "a format that reads every timestamp in order stands" {
  trial = try_format("%d/%m/%Y", "30/04/2019\n30/04/2019\n01/05/2019")
  expect trial.stands()
  expect trial.readings.map(reading => "{reading.date}")
    == ["2019-04-30", "2019-04-30", "2019-05-01"]
}

test "a timestamp that doesn't match breaks it" {
  expect try_format("%m/%d/%Y", "12/04/2019\n13/04/2019").breaks
    == [Break { index: 1, fault: :no_match }]
}

test "text that's left unread breaks it" {
  expect try_format("%d/%m/%y", "03/04/2019").breaks == [Break { index: 0, fault: :unread(8) }]
  expect try_format("%d/%m/%Y %H:%M", "03/04/2019 01:00 PM").breaks
    == [Break { index: 0, fault: :unread(16) }]
}

test "a date that doesn't exist breaks it" {
  expect try_format("%d/%m/%Y", each("29/02/2019", "31/04/2019", "03/04/19")).breaks
    == [Break { index: 0, fault: :unreal }]
}

test "a packed date needs all of its digits" {
  expect try_format("%Y%m%d", "190425").breaks == [Break { index: 0, fault: :no_match }]
  expect try_format("%y%m%d", "190425").stands()
}

test "a space in the pattern has to be in the timestamp too" {
  expect try_format("%b %d %y", "Mar 2019").breaks == [Break { index: 0, fault: :no_match }]
  expect try_format("%b %d %y", "Mar 20, 19").stands()
}

test "a space that's somewhere else doesn't stand in for it" {
  (pattern, stamp) = each(
    ("%b %d %y %H:%M%z", "Mar 2019 12:00 +1200"),
    ("%d/%b/%y %H:%M:%S%z", "13/Apr/2019:13:05 -03:30"),
    ("%d/%m/%y %H:%M", "13/04/ 1912:00"),
  )

  expect try_format(pattern, stamp).breaks == [Break { index: 0, fault: :no_match }]
}

test "a clock reset is one break, which names the record before it" {
  trial = try_format("%d/%m/%Y", "03/04/2019\n04/04/2019\n01/01/2000\n02/01/2000")
  [Break { index: 2, fault: :backward(to, after) }] = trial.breaks else panic("not one step back")
  expect "{to.date}" == "2000-01-01" and "{after.reading.date}" == "2019-04-04" and after.index == 1
}

test "breaks are all counted, and the first few are kept" {
  trial = try_format("%d/%m/%Y", "03/04/2019x\n".repeat(25))
  expect trial.break_count == 25 and trial.misfit == 25
  expect trial.breaks.map(kept => Int(kept.index)) == [0, 1, 2, 3, 4, 5, 6, 7, 8, 9]
}
