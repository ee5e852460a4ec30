pub fn candidate(pattern: Str) -> Format {
  candidates.first_where(format => format.pattern == pattern) else panic("no {pattern}")
}

test "no format is listed twice" {
  expect Set.of(candidates.map(format => format.pattern)).size == candidates.size
}

test "a numeric day-first format always has its month-first rival, and the other way round" {
  for format in candidates {
    if format.pattern.contains("%m") and format.order is not :year_month_day {
      swapped = format.pattern.replace("%d", "%?").replace("%m", "%d").replace("%?", "%m")
      expect candidate(swapped).family == format.family
    }
  }
}

test "each format is labeled with the order that its pattern has" {
  for format in candidates {
    var names = List<Str>()
    for directive in format.pattern.split('%') {
      if directive.starts_with("d") { names.push("day") }
      if directive.starts_with("m") or directive.starts_with("b") { names.push("month") }
      if directive.starts_with("y") or directive.starts_with("Y") { names.push("year") }
      if directive.starts_with("s") { names.push("seconds since 1970") }
    }

    expect format.order.label == names.join(", ")
  }
}

test "only packed formats count their digits" {
  expect candidate("%d/%m/%Y %H:%M").digits is none
  expect candidate("%y%m%d").digits == 6
  expect candidate("%Y%m%d %H:%M").digits == 8
  expect candidate("%Y%m%d%H%M").digits == 12
  expect candidate("%y%m%d%H%M%S").digits == 12
  expect candidate("%Y%m%d%H%M%S").digits == 14
}

test "every candidate's digits and year are what its pattern says" {
  for format in candidates {
    var sample = format.pattern.replace("%Y", "0000").replace("%s", "0000000000")
    for field in ["%d", "%m", "%y", "%H", "%M", "%S"] { sample = sample.replace(field, "00") }
    width = sample.skip(0, "0")
    expect format.digits == if width > 4 { some(Size(width)) } else { none }
    expect format.order.has_year == ["%Y", "%y", "%s"].any(year => format.pattern.contains(year))
  }
}

test "the three packed dates with an hour are a family, and each follows its date with seconds" {
  hourly = candidates.filter(format => format.family == candidate("%Y%m%d%H").family)
  expect hourly.map(format => format.pattern) == ["%d%m%Y%H", "%m%d%Y%H", "%Y%m%d%H"]
  for format in hourly {
    expect format.digits == 10
    expect candidates.find(format)
      == candidates.find(candidate("{format.pattern}%M%S")).map(at => at + 1)
  }
}

fn family_of(pattern: Str) -> List<Text> {
  family = candidate(pattern).family
  candidates.filter(format => format.family == family).map(format => format.pattern)
}

test "packed dates with a packed clock are a family, and a year after the clock stands alone" {
  expect candidates.size == 466
  expect family_of("%b %d %H:%M:%S %Y") == ["%b %d %H:%M:%S %Y"]
  expect family_of("%Y%m%d %H%M%S")
    == ["%d%m%Y", "%m%d%Y", "%Y%m%d", "%d%m%y", "%m%d%y", "%y%m%d"].map(date => "{date} %H%M%S")
}
