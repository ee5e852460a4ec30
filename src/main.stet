// date-detective [--all] [--skip N] [--year N] [--copy-to OUT] FOLDER
//
// Reports on the date format of each log in a folder, and may make dated copies of them.
import cli
import io
import printf
import tasks
import ./copies { Draft }
import ./findings
import ./formats
import ./logs
import ./logs/padding
import ./output
import ./readings { Year }
import ./report
import ./summary { Omission, Outcome }

// The logs are never altered. Only the folder for the copies is, and `run` says when.
claim never uses files except [files.read, output.create, output.save, output.discard]

// Works out the date format of each log in a folder. Exits with 0 if every log is settled, with 1
// if one isn't, and with 2 if one can't be read. With --copy-to, 0 means that every log is copied,
// and 2 may mean that a copy can't be written.
data Options {
  folder: cli.File,
  all: Bool,           // list every format that was ruled out
  skip: Size = 0,      // pass over N words before each line's timestamp
  year: Year?,         // the year in which logs that have none begin
  copy_to: cli.File?,  // make the folder OUT, with a dated copy of each settled log
}

Options is cli.Cli {
  folder as "FOLDER", skip as "--skip N", year as "--year N", copy_to as "--copy-to OUT"
}

table Status | exit_code: u8 {
  hidden     | 0
  settled    | 0
  unsettled  | 1
  unreadable | 2
}

// What's printed about one name in the folder.
data Section {
  name: Text,
  status: Status,
  headline: Text,
  evidence: Text = "",
  draft: Draft? = none,  // when copies are wanted, only a hidden name has none
}

// Only a settled log has a copy to save.
spec fn has_right_draft(section: Section, is_copying: Bool) -> Bool {
  match section.status {
    :hidden => section.draft is none
    :unreadable => section.draft is some(:omitted(:not_read))
    :unsettled => section.draft is some(:omitted(:ambiguous | :no_fit | :no_timestamps))
      or (section.draft is none and not is_copying)
    :settled => section.draft is some(:ready(_) | :stopped(_) | :omitted(:no_year))
      or (section.draft is none and not is_copying)
  }
}

fn Section.text(self) -> Text {
  claim result.ends_with("\n{@evidence}")
  claim if every byte in @name.bytes + @headline.bytes { ' ' <= byte <= '~' } {
    result == "{@name}: {@headline}\n{@evidence}"
  }

  "{printf.replace_control_chars("{@name}: {@headline}")}\n{@evidence}"
}

fn unreadable(name: Str, reason: Str) -> Section {
  Section {
    name,
    status: :unreadable,
    headline: "NOT READ, {reason}",
    draft: Draft.omitted(:not_read),
  }
}

fn text_of(log: [u8]) -> Text { padding.trim(log).utf8_lossy() }

// `log` is the bytes that `text` came from, if a copy is wanted.
fn examine(
  name: Str,
  text: Str,
  skip: Size,
  lists_all: Bool,
  year: Year? = none,
  log: [u8]? = none,
) -> Section {
  // The status and the words both come from trying all the candidates on this log.
  claim result.name == name and result.status is :settled | :unsettled
  claim if logs.parse(text, skip) returns found {
    if found.records.is_empty() {
      result.status is :unsettled and result.headline.starts_with("NO TIMESTAMPS")
    } else {
      any findings.investigate(candidates, records, given, _) returned finding {
        candidates == formats.candidates
          and records == found.records
          and given == year
          and (result.status is :settled) == (finding.verdict is :settled)
          and result.headline == report.headline(finding)
          and result.evidence == report.evidence(finding, found, lists_all)
          and if log is some(bytes) {
            any copies.draft(copied, lines, judged) returned draft {
              copied == bytes and lines == records and judged == finding and result.draft == draft
            }
          }
      }
    }
  }

  claim has_right_draft(result, log is not none)

  logbook = logs.parse(text, skip)
  if logbook.records.is_empty() {
    return Section {
      name,
      status: :unsettled,
      headline: "NO TIMESTAMPS, no line starts with one",
      draft: Draft.omitted(:no_timestamps),
    }
  }

  finding = findings.investigate(formats.candidates, logbook.records, year)
  Section {
    name,
    status: if finding.verdict is :settled { :settled } else { :unsettled },
    headline: report.headline(finding),
    evidence: report.evidence(finding, logbook, lists_all),
    draft: if log is some(bytes) { copies.draft(bytes, logbook.records, finding) } else { none },
  }
}

// The names that are still to be visited, with the next one last. `io.walk` isn't used, since it
// gives up on a whole folder if one file in it can't be looked up, as on a damaged card.
type Pending = List<Text>

spec fn path_in(parent: [u8], name: [u8]) -> [u8] {
  if parent.is_empty() { name } else { parent + "/" + name }
}

spec fn was_listed(path: [u8]) -> Bool {
  any io.Folder.list_names(_, parent) returned names {
    any name in names { path == path_in(parent, name) }
  }
}

spec fn has_listed_names(pending: Pending) -> Bool {
  every path: Text {
    if was_listed(path) { pending.has(path) }
  }
}

fn add_names(edit pending: Pending, folder: io.Folder, path: Str) {
  claim (old pending).is_prefix_of(pending) and has_listed_names(pending)
  claim if succeeds {
    any io.Folder.list_names(_, parent) returned _ { parent == path }
  }

  for name in folder.list_names(path).reversed() {
    pending.push(if path.is_empty() { name } else { "{path}/{name}" })
  }
}

// Returns none for a subfolder, whose names are added to `pending`.
fn look_into(folder: io.Folder, path: Str, edit pending: Pending, options: Options) -> Section? {
  claim if succeeds and result is some(section) {
    section.name == path and (section.status is :settled) == section.headline.starts_with("settled")
  }

  claim if succeeds and result is some(section) {
    has_right_draft(section, options.copy_to is not none)
  }

  // Only a name that starts with a dot, or a folder whose names are added, is passed over.
  claim (old pending).is_prefix_of(pending) and has_listed_names(pending)
  claim if succeeds and result is none {
    any io.Folder.list_names(_, parent) returned _ { parent == path }
  }

  claim if succeeds and result?.status == :hidden { path.starts_with(".") or path.contains("/.") }

  // A file's section comes from all of its bytes but the padding, with the options that were given.
  claim if succeeds and result is some(section) and section.status is :settled | :unsettled {
    any io.Folder.read(_, read_path, _) returned contents {
      read_path == path and any examine(_, text, skip, all, year, log) returned examined {
        text == contents[..padding.unpadded_size(contents)].utf8_lossy()
          and (skip, all, year) == (options.skip, options.all, options.year)
          and (options.copy_to is none or log == some(contents))
          and examined == section
      }
    }
  }

  if path.starts_with(".") or path.contains("/.") {
    return Section { name: path, status: :hidden, headline: "hidden, so passed over" }
  }

  stat = folder.stat(path) else fail folder.error(path, :missing)
  match stat.kind {
    // It's isolated so that a file that's too large for memory fails alone.
    :file => tasks.isolated(() => {
      if options.copy_to is none {
        text = text_of(folder.read(path))  // The bytes needn't stay in memory.
        return examine(path, text, options.skip, options.all, options.year)
      }

      log = folder.read(path)
      examine(path, text_of(log), options.skip, options.all, options.year, log)
    })
    :folder => {
      add_names(edit pending, folder, path)
      none
    }
    else => unreadable(path, "it isn't a regular file")
  }
}

// A name that can't be read gets a section like any other, and so doesn't stop the rest.
fn visit(folder: io.Folder, path: Str, edit pending: Pending, options: Options) -> Section? {
  claim (old pending).is_prefix_of(pending) and has_listed_names(pending)
  claim if result is some(section) {
    (section.status is :unreadable) == section.headline.starts_with("NOT READ")
  }

  claim if result is some(section) { has_right_draft(section, options.copy_to is not none) }

  claim (result is some(section) and section.name == path and section.status is :unreadable)
    or any look_into(_, asked, _, given) returned found {
      asked == path and given == options and result == found
    }

  look_into(folder, path, edit pending, options) catch e {
    match e {
      io.Error(error) => unreadable(path, error.unquoted())
      tasks.StopReport(stop) => unreadable(path, "{stop}")
    }
  }
}

fn not_written(name: Str, reason: Str) -> Omission {
  io.print_error(printf.replace_control_chars("date-detective: can't copy {name}: {reason}"))
  :not_written
}

// Returns none if the copy is saved. One that can't be written doesn't stop the rest.
fn save_copy(out: io.Folder, name: Str, draft: Draft) -> Omission? {
  claim result == match draft {
    :ready(_) => if output.save returned _ { none } else { some(Omission.not_written) }
    :omitted(omission) => some(omission)
    :stopped(_) => some(Omission.not_written)
  }

  claim before output.save(folder, saved, contents) {
    identical(folder, out) and saved == name and draft is :ready(dated) and contents == dated[..]
  }

  match draft {
    :ready(contents) => {
      output.save(out, name, contents) catch e { return not_written(name, e.unquoted()) }
      none
    }
    :omitted(omission) => omission
    :stopped(reason) => not_written(name, reason)
  }
}

spec fn has_seen(status: Status) -> Bool {
  any visit(_, _, _, _) returned found { found is some(section) and section.status == status }
}

spec fn was_visited(path: [u8]) -> Bool {
  any visit(_, visited, _, _) returned _ { visited == path }
}

spec fn was_found(section: Section) -> Bool {
  any visit(_, _, _, _) returned found { found == section }
}

spec fn was_printed(section: Section) -> Bool {
  any Console.print(text) returned _ { text == section.text() }
}

spec fn has_lost_copy() -> Bool {
  has_seen(:unreadable)
    or any save_copy(_, _, _) returned omission { omission is some(:not_written) }
}

spec fn has_undated_log() -> Bool {
  has_seen(:unsettled) or any save_copy(_, _, _) returned omission { omission is some(:no_year) }
}

spec fn was_dealt_with(section: Section) -> Bool {
  any save_copy(_, name, draft) returned _ { name == section.name and section.draft == draft }
}

fn run(options: Options) -> u8 {
  // It's 0 only if there's a log, and every log was read and settled.
  claim if succeeds and options.copy_to is none {
    result
      == if has_seen(:unreadable) or not (has_seen(:settled) or has_seen(:unsettled)) {
        2
      } else if has_seen(:unsettled) {
        1
      } else {
        0
      }
  }

  // With --copy-to, every log has to be copied too.
  claim if succeeds and options.copy_to is not none {
    result
      == if has_lost_copy() or not (has_seen(:settled) or has_seen(:unsettled)) {
        2
      } else if has_undated_log() {
        1
      } else {
        0
      }
  }

  claim if succeeds and options.copy_to is not none {
    every each: Section {
      not was_found(each) or each.status is :hidden or was_dealt_with(each)
    }
  }

  // All that's saved is a settled log's own copy, under its name, in the folder that was made.
  claim before output.save(target, name, contents) {
    any output.create(_, _) returned made { identical(made, target) }
      and any visit(_, _, _, _) returned found {
        found is some(section)
          and section.status is :settled
          and section.name == name
          and section.draft is some(:ready(dated))
          and contents == dated[..]
      }
  }

  claim if options.copy_to is none {
    output.create never called and output.save never called and output.discard never called
  }

  // Every name that's listed is visited, and what's found is printed.
  claim if succeeds {
    every path: Text { not was_listed(path) or was_visited(path) }
  }

  claim if succeeds {
    every each: Section { not was_found(each) or was_printed(each) }
  }

  claim before visit(_, _, _, given) { given == options }

  // Only a failure to list the folder itself, or to make the one for the copies, stops the run.
  // Then nothing is reported.
  claim if succeeds { io.Folder.list_names(_, "") returned _ } else { visit never called }
  claim if succeeds { output.create never failed }

  folder = io.Folder.open_to_read(options.folder.path())
  var pending = Pending(), exit_code: u8 = 0, has_logs = false, outcomes = List<Outcome>()
  add_names(edit pending, folder, "")
  out = if options.copy_to is some(named) { output.create(named.path(), folder) } else { none }

  while pending.pop() is some(path) {
    invariant exit_code
      == if has_seen(:unreadable) { 2 } else if has_seen(:unsettled) { 1 } else { 0 }
    invariant every name: Text {
      not was_listed(name) or was_visited(name) or pending.has(name)
    }

    invariant has_logs == (has_seen(:unreadable) or has_seen(:settled) or has_seen(:unsettled))
    invariant if out is not none {
      (any outcome in outcomes { outcome.omission is some(:not_read | :not_written) })
          == has_lost_copy()
        and (every outcome in outcomes { outcome.omission is none })
          == not (has_lost_copy() or has_undated_log())
    }

    invariant if out is not none {
      every each: Section {
        not was_found(each) or each.status is :hidden or was_dealt_with(each)
      }
    }

    section = visit(folder, path, edit pending, options) else continue
    Console.print(section.text())
    exit_code = max(exit_code, section.status.exit_code)
    if section.status is not :hidden { has_logs = true }
    if out is some(opened) and section.draft is some(draft) {
      outcomes.push(Outcome { name: path, omission: save_copy(opened, path, draft) })
      prove was_dealt_with(section)
    }
  }

  if not has_logs {
    if options.copy_to is some(named) { output.discard(named.path()) }
    return io.report(2, "date-detective: there are no logs in {options.folder}")
  }

  named = options.copy_to else return exit_code
  Console.print(summary.text(named.setting(), outcomes))
  summary.exit_code(outcomes)
}

// If the year is forgotten, FOLDER is taken for it, and cli would only say that FOLDER is missing.
fn reword(error: cli.Error) -> cli.Error {
  if error.reason is :too_few and Env.args().any(arg => arg.starts_with("--year")) {
    return cli.invalid("date-detective", "expected both --year N and FOLDER")
  }

  error
}

fn main() -> u8 {
  // A command line that's understood is always carried out, with its own options.
  claim cli.read<Options> called
  claim after cli.read<Options>(_) returned given { run(given) called }
  claim every run(_) returned exit_code { result == exit_code }
  claim if run failed _ { result == 2 }

  options = cli.read<Options>("date-detective") catch e { return cli.report(reword(e)) }
  run(options) catch e { io.report(2, "date-detective: {e}") }
}
