// The GNU C library's strptime, which runs in a sandbox. strptime.c answers the port.

// What strptime made of one timestamp. It checks each field alone, so it accepts 31 February.
// A field that the format doesn't have is zero, except that the year is 1900 and the month is 1.
pub data Fields {
  bytes_read: Size,
  year: Int,
  month: i32,
  day: i32,
  hour: i32 = 0,
  minute: i32 = 0,
  second: i32 = 0,
  offset_minutes: i32 = 0,  // east of UTC
}

pub port Strptime {
  // Gives one answer for each timestamp, which is none if it doesn't match the pattern.
  parse(pattern: Str, stamps: [Text]) readonly -> List<Fields?>
    require not pattern.has(0)
    guarded claim result.size == stamps.size
}
