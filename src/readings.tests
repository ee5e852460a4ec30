import ./strptime { Strptime }

fn on(year: Int, month: i32, day: i32, has_year: Bool = true) -> Reading? {
  Reading.of(Fields { bytes_read: 0, year, month, day }, has_year, nanos: 0)
}

fn at(stamp: Str, nanos: Nanos = 0, has_year: Bool = true) -> Reading {
  fields = Strptime.parse("%Y-%m-%d %H:%M:%S%z", [stamp])[0] else panic("{stamp} doesn't match")
  Reading.of(fields, has_year, nanos) else panic("{stamp} isn't real")
}

test "only real dates are accepted" {
  expect on(2019, 4, 30) is not none and on(2019, 4, 31) is none
  expect on(2020, 2, 29) is not none and on(2019, 2, 29) is none
  expect on(2000, 2, 29) is not none and on(1900, 2, 29) is none
  expect on(1900, 2, 29, has_year: false) is not none
  expect on(each(19, 1899, 2100), 3, 4) is none
}

test "time runs backward by any amount, but not by standing still" {
  noon = at("2019-03-04 12:00:00Z")
  expect not noon.is_later_than(noon)
  expect noon.is_later_than(at("2019-03-04 11:59:59Z"))
  expect noon.is_later_than(at("1970-01-01 00:00:00Z"))
  expect at("2019-03-04 12:00:00Z", nanos: 1).is_later_than(noon)
  expect not noon.is_later_than(at("2099-01-01 00:00:00Z"))
}

test "the end of summer time isn't backward if the offset shows it" {
  expect not at("2019-04-07 02:50:00+13").is_later_than(at("2019-04-07 02:00:00+12"))
  expect at("2019-04-07 02:00:00+12").is_later_than(at("2019-04-07 02:50:00+13"))
}

test "a leap second comes before the next minute" {
  expect not at("2016-12-31 23:59:60Z", nanos: 500).is_later_than(at("2017-01-01 00:00:00Z"))
}

test "with no year, a step back of more than half a year is New Year" {
  january = at("2019-01-01 00:00:00Z", has_year: false)
  expect not at("2019-12-31 23:00:00Z", has_year: false).is_later_than(january)
  expect not at("2019-07-02 00:01:00Z", has_year: false).is_later_than(january)
  expect at("2019-07-02 00:00:00Z", has_year: false).is_later_than(january)
}

test "a reading that's given a year keeps its day and time, or else isn't real" {
  leap_day = at("2020-02-29 23:59:60-0330", nanos: 5, has_year: false)
  expect leap_day.in_year(2024) == at("2024-02-29 23:59:60-0330", nanos: 5)
  expect leap_day.in_year(each(1896, 1900, 2019, 2100, 2104)) is none
}

// A generated pair of readings would seldom be near enough to differ only in the later fields.
type Near = Int where 0 <= it <= 1
data Step { year: Near, month: Near, day: Near, hour: Near, minute: Near, second: Near }

fn Step.stamp(self) -> Text {
  "{2019 + @year}-0{1 + @month}-{27 + @day} 0{@hour}:0{@minute}:0{@second}Z"
}

test "in one zone, times are ordered as their ISO texts are" (a: Step, b: Step) {
  expect at(a.stamp()).is_later_than(at(b.stamp())) == (a.stamp() > b.stamp())
}

// The offset is in quarters of an hour, from -12:00 to +14:00.
type Zone = Int where -48 <= it <= 56

fn local(seconds: Int, zone: Zone) -> Reading {
  minutes = zone.abs() * 15
  offset =
    "{if zone < 0 { "-" } else { "+" }}{(minutes / 60).zero_pad(2)}{(minutes % 60).zero_pad(2)}"
  moment = Moment.from_seconds(seconds + zone * 900)
  at("{time.date(moment)} {time.time_of_day(moment)}{offset}")
}

test "the order of two moments doesn't depend on the zones that they're written in" (
  step: i16,
  zones: [Zone; 2],
) {
  midnight = each(1_577_836_800, 1_583_020_800)  // 1 January and 1 March 2020
  expect local(midnight, zones[0]).is_later_than(local(midnight + step, zones[1])) == (step < 0)
}

test "a reading is shown with its month's name" {
  expect "{at("2019-03-04 05:06:07Z")}" == "4 Mar 2019 05:06:07"
  expect "{at("2019-03-04 05:06:07+1245")}" == "4 Mar 2019 05:06:07 +12:45"
  expect "{at("2019-03-04 05:06:00-0330", nanos: 250_000_000, has_year: false)}"
    == "4 Mar 05:06:00.25 -03:30"
}
