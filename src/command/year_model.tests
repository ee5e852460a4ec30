// A plain model of --year. Some of these days are 183 or 184 apart, and some 350 or 351.
import server/scenarios { read_file, run_command }
import ../main { with_logs }

table Day | logged: Str | iso: Str | in_leap_year: Int {
  jan_1   | "Jan 01"    | "01-01"  | 1
  feb_28  | "Feb 28"    | "02-28"  | 59
  feb_29  | "Feb 29"    | "02-29"  | 60
  jul_2   | "Jul 02"    | "07-02"  | 184
  jul_3   | "Jul 03"    | "07-03"  | 185
  aug_30  | "Aug 30"    | "08-30"  | 243
  dec_16  | "Dec 16"    | "12-16"  | 351
  dec_17  | "Dec 17"    | "12-17"  | 352
  dec_31  | "Dec 31"    | "12-31"  | 366
}

type Days = List<Day> where 1 <= it.size <= 5

fn Day.shown(self, year: Int) -> Text {
  "{@logged[4..].trim_prefix("0")} {@logged[..3]} {year} 00:00:00"
}

test "with --year, the report and the copy agree with a plain model" (days: Days) with scenarios {
  set_time_limit(120s)
  first = each(1900, 2019, 2020, 2098)
  var year = first, copied = "", breaks = List<Text>(), latest: (Int, Day, Int)? = none
  for at, day in days {
    if at > 0 and days[at - 1].in_leap_year - day.in_leap_year > 183 { year += 1 }
    if at > 0 and day.in_leap_year - days[at - 1].in_leap_year > 350 { year -= 1 }
    copied.add("{year}-{day.iso},{day.logged},5\n")
    cite = "    line {at + 1}: {day.logged},5\n      "
    if not 1900 <= year <= 2099 or (day is :feb_29 and (year % 4 != 0 or year == 1900)) {
      breaks.push("{cite}isn't a real date and time from 1900 to 2099\n")
      continue
    }

    if latest is some((was, before, line)) and (was, before.iso) > (year, day.iso) {
      step = "to {day.shown(year)} from {before.shown(was)} on line {line}"
      breaks.push("{cite}time runs backward, {step}\n")
    }

    latest = (year, day, at + 1)
  }

  with_logs([("logs/a", days.map(day => "{day.logged},5\n").join(""))], () => {
    result = run_command("--year {first} --copy-to out logs")
    if breaks.is_empty() {
      span = "{days[0].shown(first)} to {days[days.size - 1].shown(year)}"
      expect result.stdout.contains("\n  fits %b %d (month, day): {span}\n")
      expect result.exit_code == 0 and read_file("out/a") == copied
    } else {
      count = breaks.size.with_noun("line", "lines")
      expect result.stdout.contains(
        "  closest: %b %d (month, day), which breaks on {count}\n{breaks.join("")}"
      )
      expect result.exit_code == 1 and read_file("out/a") is none
    }
  })
}
