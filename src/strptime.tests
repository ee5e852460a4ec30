// These tests call the real C library, in its sandbox.

fn parse_one(pattern: Str, stamp: Str) -> Fields? { Strptime.parse(pattern, [stamp])[0] }

test "each timestamp gets its own answer" {
  expect Strptime.parse("%d/%m/%Y", []).is_empty()
  expect Strptime.parse("%d/%m/%Y", ["03/04/2019", "04/13/2019", ""])
    == [some(Fields { bytes_read: 10, year: 2019, month: 4, day: 3 }), none, none]
}

// The proofs take each answer to be its own timestamp's, whatever else was in the batch.
test "an answer doesn't depend on the timestamps around it" (picks: List<u8>) {
  samples = ["2019-03-04 01:06 PM+1200", "2020-12-31 12:59 AM-03:30x", "2019-13", "", "2019\0", "é"]
  pattern = "%Y-%m-%d %I:%M %p%z"
  stamps = picks.map(pick => "{samples[pick % 6]}")
  expect Strptime.parse(pattern, stamps) == stamps.map(stamp => parse_one(pattern, stamp))
}

test "the clock and the offset come back" {
  expect parse_one("%Y-%m-%dT%H:%M:%S%z", "2019-03-04T05:06:07-03:30") == Fields {
    bytes_read: 25,
    year: 2019,
    month: 3,
    day: 4,
    hour: 5,
    minute: 6,
    second: 7,
    offset_minutes: -210,
  }
}

test "seconds since 1970 are read as UTC" {
  expect parse_one("%s", "1551700800")
    == Fields { bytes_read: 10, year: 2019, month: 3, day: 4, hour: 12 }
}

test "two-digit years run from 1969 to 2068" {
  expect parse_one("%y", "69")?.year == 1969
  expect parse_one("%y", "68")?.year == 2068
}

test "strptime stops early without complaint, so the caller has to check" {
  expect parse_one("%d/%m/%y", "03/04/2019")?.bytes_read == 8
  expect parse_one("%d/%m/%y", "03/04/19\0x")?.bytes_read == 8
}

test "strptime accepts dates that don't exist, so the caller has to check" {
  expect parse_one("%d/%m/%Y", "31/02/2019")
    == Fields { bytes_read: 10, year: 2019, month: 2, day: 31 }
}
