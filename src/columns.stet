// How the new first column of one copy is written.
import ./formats { Format }
import ./readings { Reading }

type Places = Int where 0 <= it <= 9

pub data Column {
  has_clock: Bool,
  has_offset: Bool,
  places: Places,  // the digits after the seconds
  separator: u8,
}

// What the last digit is worth, for each number of places.
const nanos_per_digit: [Int; 10] = [
  1_000_000_000, 100_000_000, 10_000_000, 1_000_000, 100_000, 10_000, 1_000, 100, 10, 1,
]

// Whether this many digits after the seconds are enough for every date.
spec fn loses_nothing(places: Int, dates: [Reading]) -> Bool {
  every date in dates {
    match places {
      0 => date.nanos == 0
      1 => date.nanos % 100_000_000 == 0
      2 => date.nanos % 10_000_000 == 0
      3 => date.nanos % 1_000_000 == 0
      4 => date.nanos % 100_000 == 0
      5 => date.nanos % 10_000 == 0
      6 => date.nanos % 1_000 == 0
      7 => date.nanos % 100 == 0
      8 => date.nanos % 10 == 0
      else => true
    }
  }
}

fn fewest_places(dates: [Reading]) -> Places {
  claim loses_nothing(result, dates)
  claim every fewer in 0..result { not loses_nothing(fewer, dates) }

  for places in 0..9 {
    if dates.all(date => date.nanos % nanos_per_digit[places] == 0) { return places }
  }

  9
}

fn guess_separator(line: Str) -> u8 {
  for separator in "\t;|,".bytes {
    if line.has(separator) { return separator }
  }

  ' '
}

// Takes the formats that fit a log, the dates that they give, and its first timestamp's line.
pub fn Column.of(fits: [Format], dates: [Reading], first_line: Str) -> Column {
  claim loses_nothing(result.places, dates)
  claim every fewer in 0..result.places { not loses_nothing(fewer, dates) }

  Column {
    has_clock: fits.any(format => format.has_clock()),
    has_offset: fits.all(format => format.has_offset()),
    places: fewest_places(dates),
    separator: guess_separator(first_line),
  }
}

// Writes a date as in 2019-04-13T13:05:00.50-03:30.
pub fn Column.iso_time(self, reading: Reading) -> Text {
  var text = "{reading.date}"
  if @has_clock { text.add("T{reading.clock_text()}") }
  if @places > 0 { text.add(".{reading.nanos.zero_pad(9)[..@places]}") }
  if @has_offset { text.add(reading.offset_text()) }
  text
}
