// The candidate formats. A format that's missing here can't be a rival, so each way of writing a
// date comes in every usual order, and with every clock.
import ./rules

pub data Format {
  pattern: Text,  // for strptime
  order: Order,
  // The formats of one family look alike, and differ only in order or in the length of the year.
  family: Text,
  // How many digits a timestamp has to start with, where nothing separates the fields. strptime
  // takes one digit for a field if it can't take two, and would read 190425 as 1904-2-5.
  digits: Size? = none,
  // Where the hour is among those digits, if the date and the clock are one run of them.
  hour_at: Size? = none,
} where hour_at is none or order.has_year

// Whether this timestamp writes midnight as the end of the day before, as 2019041324 does.
pub fn Format.has_hour_24(self, stamp: Str) -> Bool {
  claim result == rules.is_hour_24(self, stamp)

  @hour_at is some(at)
    and @digits is some(end)
    and stamp.slice(at, end) is some("24" | "2400" | "240000")
}

// strptime has no hour 24, so it's given hour 00, and its answer is then a day early.
pub fn Format.for_strptime(self, stamp: Str) -> Text {
  claim result == rules.question(self, stamp)

  if @hour_at is some(at) and @has_hour_24(stamp) { return "{stamp[..at]}00{stamp[at + 2..]}" }
  stamp
}

pub fn Format.has_clock(self) -> Bool { ["%H", "%I", "%s"].any(field => @pattern.contains(field)) }

// Unix time is in UTC, so its offset is known.
pub fn Format.has_offset(self) -> Bool { ["%z", "%s"].any(field => @pattern.contains(field)) }

pub table Order  | label: Str           | has_year: Bool {
  day_month_year | "day, month, year"   | true
  month_day_year | "month, day, year"   | true
  year_month_day | "year, month, day"   | true
  day_month      | "day, month"         | false
  month_day      | "month, day"         | false
  unix_seconds   | "seconds since 1970" | true
}

table Style     | separator: Str | month: Str {
  slashes       | "/"            | "%m"
  dashes        | "-"            | "%m"
  dots          | "."            | "%m"
  packed        | ""             | "%m"
  named_slashes | "/"            | "%b"
  named_dashes  | "-"            | "%b"
  named_spaces  | " "            | "%b"
}

const clocks: List<Text> = [
  "",
  " %H:%M",
  " %H:%M:%S",
  " %H.%M.%S",
  " %I:%M %p",
  " %I:%M:%S %p",
  " %H:%M%z",
  " %H:%M:%S%z",
]

const iso_clocks: List<Text> = ["T%H:%M", "T%H:%M:%S", "T%H:%M%z", "T%H:%M:%S%z"]

// Every order of a date in this style, with no clock.
fn dates(style: Style) -> List<Format> {
  var found = List<Format>()
  month = style.month
  for (year, packed_digits) in [("%Y", 8), ("%y", 6)] {
    digits: Size? = if style is :packed { Size(packed_digits) } else { none }
    for (order, fields) in [
      (Order.day_month_year, ["%d", month, year]),
      (Order.month_day_year, [month, "%d", year]),
      (Order.year_month_day, [year, month, "%d"]),
    ] {
      found.push(Format {
        pattern: fields.join(style.separator),
        order,
        family: style.name,
        digits,
      })
    }
  }

  // With no year, 03.04 and 0304 are more likely to be measurements than dates.
  if style is not :dots | :packed {
    for (order, fields) in [(Order.day_month, ["%d", month]), (Order.month_day, [month, "%d"])] {
      found.push(Format {
        pattern: fields.join(style.separator),
        order,
        family: "yearless {style.name}",
      })
    }
  }

  found
}

fn Format.with_clock(self, clock: Str) -> Format {
  Format { ..self, pattern: "{@pattern}{clock}", family: "{@family}{clock}" }
}

// A format that has no look-alikes.
fn lone(pattern: Str, order: Order) -> Format { Format { pattern, order, family: pattern } }

fn list_candidates() -> List<Format> {
  var found = List<Format>()
  for style in Style.all {
    for date in dates(style) {
      for clock in clocks { found.push(date.with_clock(clock)) }
      if style is :dashes and date.order.has_year {
        for clock in iso_clocks { found.push(date.with_clock(clock)) }
      }

      if date.digits is some(digits) {
        found.push(date.with_clock(" %H%M%S"))
        found.push(Format { ..date.with_clock("%H%M"), digits: digits + 4, hour_at: digits })
        found.push(Format { ..date.with_clock("%H%M%S"), digits: digits + 6, hour_at: digits })
        if date.pattern.contains("%Y") {
          found.push(Format { ..date.with_clock("%H"), digits: digits + 2, hour_at: digits })
        }
      }
    }
  }

  found.push(Format { ..lone("%s", :unix_seconds), digits: 10 })
  found.push(lone("%b %d %H:%M:%S %Y", :month_day_year))
  found.push(lone("%a %b %d %H:%M:%S %Y", :month_day_year))
  found.push(lone("%a %d %b %Y %H:%M:%S", :day_month_year))
  found.push(lone("%a %d %b %Y %H:%M:%S%z", :day_month_year))
  found
}

pub const candidates: List<Format> = list_candidates()
