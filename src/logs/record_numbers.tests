import ../formats { Format }
import ../loggers { Joint, start, write }
import ../logs { parse, stamps }
import ../report

test "a record number isn't confused with a packed date" {
  expect stamps("190304 12.00.00,5") == ["190304 12.00.00"]
  expect stamps("190304,04.03.19,12.00.00,5") == ["04.03.19 12.00.00"]
  expect stamps("190304,04.03.2019,5") == ["04.03.2019"]
  expect stamps("190304,4.3.2019,5") == ["4.3.2019"]
  expect stamps("99999,190304 12.00.00,5") == ["190304 12.00.00"]
}

test "a packed date isn't a record number, whatever is measured after it" {
  stamp = each("190304", "20190304", "1551700800")
  column = each("123999", "03/04", "-23.5", "1e-5", "28-00-0a-1b", "Mon,5", "Jan-Erik", "980,Jan")
  expect stamps("{stamp},{column}") == [stamp]
  expect stamps("{stamp},123456\n{stamp},{column}\n") == [stamp, stamp]
}

test "a number before a month is a record number only if it's set apart, and the day isn't" {
  expect stamps("1,Apr  3, 2019") == ["Apr 3 2019"]
  expect stamps("13 Apr 19 2019") == ["13 Apr 19"]
  expect stamps("13,Apr,19") == ["13 Apr 19"]
  expect stamps("13,Apr\t19") == ["13 Apr 19"]
  expect stamps("13,Apr 2019") == ["13 Apr 2019"]
}

test "a number with no date after it is a damaged timestamp, and isn't skipped" {
  expect stamps(each("13", "13 A?r 2019", "13,,-23.5", "13,Mon,door open")) == ["13"]
}

test "--skip 1 passes over a record number that can't be told by its looks" {
  stamp = each("Apr 13 2019", "20190413", "03/04 12:00", "13.04.19")
  expect parse("100000 {stamp},5", skip: 1).records[0].stamp == stamp
}

// Other ways to write the same format, as changes to its pattern.
type Spelling = usual | unpadded | full_names | west | fraction

fn respell(format: Format, spelling: Spelling) -> Text {
  pattern = format.pattern
  match spelling {
    :usual => pattern
    :unpadded if format.digits is not none => pattern  // A packed date needs all of its digits.
    :unpadded => pattern.replace("%d", "3").replace("%m", "4")
    :full_names => pattern.replace("%b", "APRIL").replace("%a", "Wednesday")
    :west => pattern.replace("%z", "-03:30")
    :fraction => pattern.replace(":%S", ":%S.25")
  }
}

// README.md's two limits, which are worked out here from the format and not from the line.
pub fn may_be_numbered(format: Format, number: Int, joint: Joint) -> Bool {
  pattern = format.pattern
  if pattern.starts_with("%b ") { return joint.is_column_break }
  if number <= 99_999 or pattern.contains("%b") { return true }
  looks_like_clock = pattern is "%d.%m.%y" | "%m.%d.%y" | "%y.%m.%d" and "{number}".size is 6 | 8
  format.digits is none and format.order.has_year and not looks_like_clock
}

test "every candidate's timestamp is the same after a record number" {
  number = each(1, 31, 2019, 99_999, 190_304, 1_000_000, 20_190_413, 1_551_700_800)
  spelling = each(Spelling.all)
  var lost = List<Text>()
  for format in formats.candidates {
    line = "{write(respell(format, spelling), Moment.from_seconds(start))},-23.5"
    plain = parse(line).records[0]
    for joint in Joint.all.filter(joint => may_be_numbered(format, number, joint)) {
      numbered = "{number}{joint.text}{line}"
      record = parse(numbered).records[0]
      if (record.stamp, record.nanos) != (plain.stamp, plain.nanos) { lost.push(numbered) }
    }
  }

  expect lost == []
}

// A gap may be negative, so some of these logs have no fit.
test "numbering a log changes nothing in its report but the lines that it quotes" (
  pick: u16,
  first_number: u32,
  joint: Joint,
  gaps: [i16; 3],
) {
  format = formats.candidates[Int(pick) % formats.candidates.size]
  var seconds = start, plain = "Time,Temp\n", numbered = "No,Time,Temp\n"
  var prefixes = List<Text>()
  for index, gap in gaps {
    seconds += Int(gap) * 61
    number = Int(first_number) + index
    prefix = if may_be_numbered(format, number, joint) { "{number}{joint.text}" } else { "" }
    line = "{write(format.pattern, Moment.from_seconds(seconds))},-23.5\n"
    plain.add(line)
    numbered.add("{prefix}{line}")
    prefixes.push(prefix.replace("\t", " "))
  }

  var expected = report.on_log(plain, lists_all: true)
  for index, prefix in prefixes {
    for lead in ["by line", "differ on line", "  line"] {
      expected = expected.replace("{lead} {index + 2}: ", "{lead} {index + 2}: {prefix}")
    }
  }

  expect report.on_log(numbered, lists_all: true) == expected
}
