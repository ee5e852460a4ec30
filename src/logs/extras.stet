// The parts of a timestamp that a measurement can look like. One line can't settle them, so they go
// by what the rest of the log has.
must only panic explicitly

import ../logs { Record }

pub data Extras {
  year: Bool = false,          // as in Dec 13 12:00:00 2019
  packed_clock: Bool = false,  // as in 20190413 130500
  offset: Bool = false,        // as in 12:00 -1200
}

pub const all_extras = Extras { year: true, packed_clock: true, offset: true }

// Whether there's a year or a packed clock that's really a measurement, like any offset after it.
fn Extras.has_stray_field(self, usual: Extras) -> Bool {
  (@year and not usual.year) or (@packed_clock and not usual.packed_clock)
}

// Whether any of these is really a measurement.
pub fn Extras.has_unusual(self, usual: Extras) -> Bool {
  @has_stray_field(usual) or (@offset and not usual.offset)
}

// Decides which extras a log's timestamps have, given its records as read with all of them. The
// others are measurements.
pub fn usual_extras(records: [Record]) -> Extras {
  var usual = Extras {
    year: records.count(record => record.extras.year) * 10 >= records.size * 9,
    packed_clock: records.count(record => record.extras.packed_clock) * 10 >= records.size * 9,
  }

  offsets =
    records.count(record => record.extras.offset and not record.extras.has_stray_field(usual))
  usual.offset = offsets * 2 > records.size
  usual
}
