// date-detective [--all] [--skip N] FOLDER
//
// Reports on the date format of each log in a folder.
import cli
import io
import printf
import ./findings
import ./formats
import ./logs
import ./report

// The logs are never altered.
claim never uses files except [files.read]

// Works out the date format of each log in a folder. Exits with 0 if every log is settled, with 1
// if one isn't, and with 2 if one can't be read.
data Options {
  folder: cli.File,
  all: Bool,       // list every format that was ruled out
  skip: Size = 0,  // pass over N words before each line's timestamp
}

Options is cli.Cli { folder as "FOLDER", skip as "--skip N" }

table Status | exit_code: u8 {
  hidden     | 0
  settled    | 0
  unsettled  | 1
  unreadable | 2
}

// What's printed about one name in the folder.
data Section { name: Text, status: Status, headline: Text, evidence: Text = "" }

fn unreadable(name: Str, reason: Str) -> Section {
  Section { name, status: :unreadable, headline: "NOT READ, {reason}" }
}

fn examine(name: Str, text: Str, skip: Size, lists_all: Bool) -> Section {
  // The status and the words both come from trying all the candidates on this log.
  claim result.name == name and result.status is :settled | :unsettled
  claim if logs.parse(text, skip) returns found {
    if found.records.is_empty() {
      result.status is :unsettled and result.headline.starts_with("NO TIMESTAMPS")
    } else {
      any findings.investigate(candidates, records, _) returned finding {
        candidates == formats.candidates
          and records == found.records
          and (result.status is :settled) == (finding.verdict is :settled)
          and result.headline == report.headline(finding)
          and result.evidence == report.evidence(finding, found, lists_all)
      }
    }
  }

  logbook = logs.parse(text, skip)
  if logbook.records.is_empty() {
    return Section { name, status: :unsettled, headline: "NO TIMESTAMPS, no line starts with one" }
  }

  finding = findings.investigate(formats.candidates, logbook.records)
  Section {
    name,
    status: if finding.verdict is :settled { :settled } else { :unsettled },
    headline: report.headline(finding),
    evidence: report.evidence(finding, logbook, lists_all),
  }
}

// The names that are still to be visited, with the next one last. `io.walk` isn't used, since it
// gives up on a whole folder if one file in it can't be looked up, as on a damaged card.
type Pending = List<Text>

fn add_names(edit pending: Pending, folder: io.Folder, path: Str) {
  for name in folder.list_names(path).reversed() {
    pending.push(if path.is_empty() { name } else { "{path}/{name}" })
  }
}

// Returns none for a subfolder, whose names are added to `pending`.
fn visit(folder: io.Folder, path: Str, edit pending: Pending, options: Options) -> Section? {
  claim if succeeds and result is some(section) {
    section.name == path and (section.status is :settled) == section.headline.starts_with("settled")
  }

  // A file's section comes from all of that file's bytes, with the options that were given.
  claim if succeeds and result is some(section) and section.status is :settled | :unsettled {
    any io.Folder.read(_, read_path, _) returned contents {
      read_path == path and any examine(_, text, skip, all) returned examined {
        text == contents.utf8_lossy()
          and (skip, all) == (options.skip, options.all)
          and examined == section
      }
    }
  }

  if path.starts_with(".") or path.contains("/.") {
    return Section { name: path, status: :hidden, headline: "hidden, so passed over" }
  }

  stat = folder.stat(path) else fail folder.error(path, :missing)
  match stat.kind {
    :file => examine(path, folder.read(path).utf8_lossy(), options.skip, options.all)
    :folder => {
      add_names(edit pending, folder, path)
      none
    }
    else => unreadable(path, "it isn't a regular file")
  }
}

spec fn has_read(status: Status) -> Bool {
  any visit(_, _, _, _) returned found { found is some(section) and section.status == status }
}

spec fn has_unread() -> Bool { visit failed _ or has_read(:unreadable) }

fn run(options: Options) -> u8 {
  // It's 0 only if there's a log, and every log was read and settled.
  claim if succeeds {
    result
      == if has_unread() or not (has_read(:settled) or has_read(:unsettled)) {
        2
      } else if has_read(:unsettled) {
        1
      } else {
        0
      }
  }

  folder = io.Folder.open_to_read(options.folder.path())
  var pending = Pending(), exit_code: u8 = 0, has_logs = false
  add_names(edit pending, folder, "")
  while pending.pop() is some(path) {
    invariant exit_code == if has_unread() { 2 } else if has_read(:unsettled) { 1 } else { 0 }
    invariant has_logs == (has_unread() or has_read(:settled) or has_read(:unsettled))

    found = visit(folder, path, edit pending, options) catch e { unreadable(path, e.unquoted()) }
    section = found else continue
    headline = printf.replace_control_chars("{section.name}: {section.headline}")
    Console.print("{headline}\n{section.evidence}")
    exit_code = max(exit_code, section.status.exit_code)
    if section.status is not :hidden { has_logs = true }
  }

  if not has_logs {
    return io.report(2, "date-detective: there are no logs in {options.folder}")
  }

  exit_code
}

fn main() -> u8 {
  claim every run(_) returned exit_code { result == exit_code }
  claim if run failed _ { result == 2 }

  options = cli.read<Options>("date-detective") catch e { return cli.report(e) }
  run(options) catch e { io.report(2, "date-detective: {e}") }
}
