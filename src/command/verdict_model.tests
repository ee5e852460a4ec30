// A plain model of the spec, which shares nothing with the program, not even strptime. Its logs
// have lines such as 03/04/2019, with few numbers, so that ties and steps back are common.
import server/scenarios { run_command }
import ../main { with_logs }

table Number  | value: Int {
  two         | 2
  four        | 4
  twelve      | 12
  thirteen    | 13
  twenty_nine | 29
}

data Line { first: Number, second: Number, is_leap_year: Bool }
type Lines = List<Line> where 1 <= it.size <= 5

fn Line.text(self) -> Text {
  "{@first.value.zero_pad(2)}/{@second.value.zero_pad(2)}/{2019 + Int(@is_leap_year)}"
}

// Returns a real date as a number such as 20190403.
fn Line.date(self, is_day_first: Bool) -> Int? {
  (a, b) = (@first.value, @second.value)
  (day, month) = if is_day_first { (a, b) } else { (b, a) }
  if month > 12 or (month == 2 and day == 29 and not @is_leap_year) { return none }
  (2019 + Int(@is_leap_year)) * 10_000 + month * 100 + day
}

fn broken_lines(lines: [Line], is_day_first: Bool) -> List<Int> {
  var broken = List<Int>(), latest = 0
  for index, line in lines {
    date = line.date(is_day_first)
    if (date else -1) < latest { broken.push(index) }
    latest = date else latest
  }

  broken
}

// The indented lines that follow this one in a report.
fn lines_under(stdout: Str, heading: Str) -> Text {
  rest = stdout.cut_text("\n  {heading}").1 else return ""
  lines = rest.lines()[1..]
  lines[..lines.find_where(line => not line.starts_with("    ")) else lines.size].join("\n")
}

test "the command agrees with a plain model on the verdict and the lines it blames" (lines: Lines)
    with scenarios {
  set_time_limit(120s)
  cite = lines.map(line => "{line.text()},5")
  orders = [("%d/%m/%Y", broken_lines(lines, true)), ("%m/%d/%Y", broken_lines(lines, false))]
  fewest = min(orders[0].1.size, orders[1].1.size)
  both_fit = orders.all(order => order.1.is_empty())
  difference = lines.find_where(line => line.first != line.second)
  with_logs([("logs/a", "Date,Temp\n{cite.join("\n")}")], () => {
    result = run_command("--all logs")
    stdout = result.stdout
    if fewest > 0 {
      expect result.exit_code == 1 and stdout.starts_with("a: NO FORMAT FITS\n")
    } else if both_fit and difference is some(at) {
      expect result.exit_code == 1 and stdout.starts_with("a: AMBIGUOUS, 2 formats")
      expect stdout.contains("they first differ on line {at + 2}: {cite[at]}\n")
    } else {
      expect result.exit_code == 0 and stdout.starts_with("a: settled, {1 + Int(both_fit)} format")
    }

    expect stdout.count("\n  fits ") == orders.count(order => order.1.is_empty())
    for (pattern, broken) in orders {
      expect stdout.contains("\n  fits {pattern} (") == broken.is_empty()
      at = broken.first() else continue
      if stdout.cut_text("closest: {pattern} (").1 is some(shown) {
        expect broken.size == fewest
        expect shown.lines().filter(line => line.starts_with("    line "))[..broken.size].join("\n")
          == broken.map(index => "    line {index + 2}: {cite[index]}").join("\n")
      } else {
        // It's a rival only if the other order breaks no more often.
        expect orders.any(other => other.0 != pattern and other.1.size <= broken.size)
        blame = lines_under(stdout, "ruled out by line {at + 2}: {cite[at]}")
        expect blame.contains("    {pattern}: ")
      }
    }
  })
}
