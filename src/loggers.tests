// Helpers that write logs as a logger would.
import time

pub const start = 1_577_750_400  // 31 December 2019

// Writes a time as a logger would, without the C library.
pub fn write(pattern: Str, moment: Moment) -> Text {
  date = time.date(moment)
  clock = time.time_of_day(moment)
  var text = copy pattern
  for (directive, value) in [
    ("%Y", "{date.year}"),
    ("%y", (date.year % 100).zero_pad(2)),
    ("%m", date.month.zero_pad(2)),
    ("%b", "{time.month_names[date.month - 1][..3]}"),
    ("%d", date.day.zero_pad(2)),
    ("%a", "{["Mon", "Tue", "Wed", "Thu", "Fri", "Sat", "Sun"][date.weekday() - 1]}"),
    ("%H", clock.hour.zero_pad(2)),
    ("%I", "{(clock.hour + 11) % 12 + 1}"),
    ("%p", if clock.hour < 12 { "AM" } else { "PM" }),
    ("%M", clock.minute.zero_pad(2)),
    ("%S", clock.second.zero_pad(2)),
    ("%z", "+0000"),
    ("%s", moment.seconds().zero_pad(10)),
  ] {
    text = text.replace(directive, value)
  }

  text
}

pub fn write_log(pattern: Str, moments: [Moment]) -> Text {
  moments.map(moment => "{write(pattern, moment)},-23.5\n").join("")
}

// What comes between two words, such as a record number and its timestamp.
pub table Joint | text: Str | is_column_break: Bool {
  comma         | ","       | true
  semicolon     | "; "      | true
  tab           | "\t"      | true
  bar           | " | "     | true
  quoted        | ",\""     | true
  space         | " "       | false
  bracket       | " ["      | false
}
