// Sums up a run: its exit code, which logs were copied, and why the others weren't.
import printf

pub table Omission | label: Str       | exit_code: u8 {
  ambiguous        | "ambiguous"      | 1
  no_fit           | "no format fits" | 1
  no_timestamps    | "no timestamps"  | 1
  no_year          | "no year"        | 1
  not_read         | "not read"       | 2
  not_written      | "not written"    | 2
}

// What became of one log. With no omission, it was settled, and copied if copies are wanted.
pub data Outcome { name: Text, omission: Omission? }

pub fn exit_code(outcomes: [Outcome]) -> u8 {
  claim result
    == if any outcome in outcomes { outcome.omission is some(:not_read | :not_written) } {
      2
    } else if every outcome in outcomes { outcome.omission is none } {
      0
    } else {
      1
    }

  outcomes.filter_map(outcome => outcome.omission?.exit_code).max() else 0
}

pub fn text(out: Str, outcomes: [Outcome]) -> Text {
  copied = outcomes.count(outcome => outcome.omission is none)
  var lines = "logs copied to {out}: {copied} of {outcomes.size}"
  for outcome in outcomes {
    omission = outcome.omission else continue
    lines.add("\n  not copied: {printf.replace_control_chars(outcome.name)} ({omission.label})")
  }

  lines
}
