// Most of a report is the rivals that its first timestamp ruled out, which would hide the lines
// that a test is about. So a test spells out the rest, and the whole report is kept in reports/.
import server/scenarios { CommandResult, run_command }

const saved = embed "reports/"

// The first timestamp's rivals come last in a log's section.
fn abridge(section: Str) -> Text {
  parts = section.split_text("\n  ruled out by ").list()
  parts[..max(parts.size - 1, 1)].join("\n  ruled out by ")
}

// Runs the command, which has to print exactly the report that's saved under this name.
pub fn check_report(arguments: Str, abridged: Str, saved_as: Str, exit_code: Int = 0) {
  result = run_command(arguments)
  expect result.stdout.trim_end().split_text("\n\n").map(section => abridge(section)).join("\n\n")
    == abridged

  file = saved.first_where(file => file.0 == "{saved_as}.txt") else panic("{saved_as} isn't saved")
  expect result == CommandResult { exit_code, stdout: file.1.utf8_lossy() }
}
