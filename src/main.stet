// date-detective [--all] [--skip N] [--year N] [--copy-to OUT] FOLDER
//
// Reports on the date format of each log in a folder, and may make dated copies of them.
import cli
import io
import printf
import tasks
import ./copies { Draft }
import ./findings
import ./formats
import ./logs
import ./logs/padding
import ./output
import ./readings { Year }
import ./report
import ./summary { Omission, Outcome }

// The logs are never altered. Only the folder for the copies is, and `run` says when.
claim never uses files except [files.read, output.create, output.save, output.discard]

// Works out the date format of each log in a folder. Exits with 0 if every log is settled, with 1
// if one isn't, and with 2 if one can't be read. With --copy-to, 0 means that every log is copied,
// and 2 may mean that a copy can't be written.
data Options {
  folder: cli.File,
  all: Bool,           // list every format that was ruled out
  skip: Size = 0,      // pass over N words before each line's timestamp
  year: Year?,         // the year in which logs that have none begin
  copy_to: cli.File?,  // make the folder OUT, with a dated copy of each settled log
}

Options is cli.Cli {
  folder as "FOLDER", skip as "--skip N", year as "--year N", copy_to as "--copy-to OUT"
}

// What's found of one name in the folder.
type Status =
  | hidden
  | unreadable
  | no_timestamps
  | no_fit
  | ambiguous
  | settled(draft: Draft?)  // It has a draft just if copies are wanted.

// What keeps a log from being settled.
table omission_for(status: Status) -> Omission? {
  :hidden or :settled(_) => none
  :unreadable            => :not_read
  :no_timestamps         => :no_timestamps
  :no_fit                => :no_fit
  :ambiguous             => :ambiguous
}

// A name's status, and what's printed about it.
data Section { name: Text, status: Status, headline: Text, evidence: Text = "" }

spec fn is_unsettled(status: Status) -> Bool { status is :no_timestamps | :no_fit | :ambiguous }
spec fn is_examined(status: Status) -> Bool { status is :settled(_) or is_unsettled(status) }

fn Section.text(self) -> Text {
  claim result.ends_with("\n{@evidence}")
  claim if every byte in @name.bytes + @headline.bytes { ' ' <= byte <= '~' } {
    result == "{@name}: {@headline}\n{@evidence}"
  }

  "{printf.replace_control_chars("{@name}: {@headline}")}\n{@evidence}"
}

fn unreadable(name: Str, reason: Str) -> Section {
  Section { name, status: :unreadable, headline: "NOT READ, {reason}" }
}

spec fn text_of(log: [u8]) -> Text { log[..padding.unpadded_size(log)].utf8_lossy() }

fn examine(name: Str, take log: List<u8>, options: Options) -> Section {
  // The status and the words both come from trying all the candidates on this log, which is all of
  // its bytes but the padding.
  claim result.name == name and is_examined(result.status)
  claim if logs.parse(text_of(old log), options.skip) returns found {
    if found.records.is_empty() {
      omission_for(result.status) == :no_timestamps and result.headline.starts_with("NO TIMESTAMPS")
    } else {
      any findings.investigate(candidates, records, year, _) returned finding {
        candidates == formats.candidates
          and records == found.records
          and year == options.year
          and (result.status is :settled(_)) == (finding.verdict is :settled)
          and (omission_for(result.status) == :ambiguous) == (finding.verdict is :ambiguous(_))
          and (omission_for(result.status) == :no_fit) == (finding.verdict is :no_fit)
          and result.headline == report.headline(finding)
          and result.evidence == report.evidence(finding, found, options.all)
          and if result.status is :settled(some(kept)) {
            any copies.draft(copied, lines, judged) returned draft {
              copied == old log and lines == records and judged == finding and kept == draft
            }
          }
      }
    }
  }

  claim if result.status is :settled(draft) { (draft is none) == (options.copy_to is none) }

  text = padding.trim(log).utf8_lossy()
  if options.copy_to is none { log = [] }  // Only a copy needs the bytes to stay in memory.
  logbook = logs.parse(text, options.skip)
  if logbook.records.is_empty() {
    headline = "NO TIMESTAMPS, no line starts with one"
    return Section { name, status: :no_timestamps, headline }
  }

  finding = findings.investigate(formats.candidates, logbook.records, options.year)
  Section {
    name,
    headline: report.headline(finding),
    evidence: report.evidence(finding, logbook, options.all),
    status: match finding.verdict {
      :no_fit => :no_fit
      :ambiguous(_) => :ambiguous
      :settled if options.copy_to is none => :settled(none)
      :settled => :settled(copies.draft(log, logbook.records, finding))
    },
  }
}

// The names that are still to be visited, with the next one last. `io.walk` isn't used, since it
// gives up on a whole folder if one file in it can't be looked up, as on a damaged card.
type Pending = List<Text>

spec fn path_in(parent: [u8], name: [u8]) -> [u8] {
  if parent.is_empty() { name } else { parent + "/" + name }
}

spec fn was_listed(path: [u8]) -> Bool {
  any io.Folder.list_names(_, parent) returned names {
    any name in names { path == path_in(parent, name) }
  }
}

spec fn has_listed_names(pending: Pending) -> Bool {
  every path: Text {
    if was_listed(path) { pending.has(path) }
  }
}

fn add_names(edit pending: Pending, folder: io.Folder, path: Str) {
  claim (old pending).is_prefix_of(pending) and has_listed_names(pending)
  claim if succeeds {
    any io.Folder.list_names(_, parent) returned _ { parent == path }
  }

  for name in folder.list_names(path).reversed() {
    pending.push(if path.is_empty() { name } else { "{path}/{name}" })
  }
}

// Returns none for a subfolder, whose names are added to `pending`.
fn look_into(folder: io.Folder, path: Str, edit pending: Pending, options: Options) -> Section? {
  claim if succeeds and result is some(section) {
    section.name == path
      and (section.status is :settled(_)) == section.headline.starts_with("settled")
  }

  // Only a name that starts with a dot, or a folder whose names are added, is passed over.
  claim (old pending).is_prefix_of(pending) and has_listed_names(pending)
  claim if succeeds and result is none {
    any io.Folder.list_names(_, parent) returned _ { parent == path }
  }

  claim if succeeds and result?.status == :hidden { path.starts_with(".") or path.contains("/.") }

  // A file's section comes from all of its bytes, with the options that were given.
  claim if succeeds and result is some(section) and is_examined(section.status) {
    any io.Folder.read(_, read_path, _) returned contents {
      read_path == path and any examine(_, log, given) returned examined {
        log == contents and given == options and examined == section
      }
    }
  }

  if path.starts_with(".") or path.contains("/.") {
    return Section { name: path, status: :hidden, headline: "hidden, so passed over" }
  }

  stat = folder.stat(path) else fail folder.error(path, :missing)
  match stat.kind {
    // It's isolated so that a file that's too large for memory fails alone.
    :file => tasks.isolated(() => examine(path, folder.read(path), options))
    :folder => {
      add_names(edit pending, folder, path)
      none
    }
    else => unreadable(path, "it isn't a regular file")
  }
}

// A name that can't be read gets a section like any other, and so doesn't stop the rest.
fn visit(folder: io.Folder, path: Str, edit pending: Pending, options: Options) -> Section? {
  claim (old pending).is_prefix_of(pending) and has_listed_names(pending)
  claim if result is some(section) {
    (section.status is :unreadable) == section.headline.starts_with("NOT READ")
  }

  claim if result?.status is some(:settled(draft)) { (draft is none) == (options.copy_to is none) }

  claim (result is some(section) and section.name == path and section.status is :unreadable)
    or any look_into(_, asked, _, given) returned found {
      asked == path and given == options and result == found
    }

  look_into(folder, path, edit pending, options) catch e {
    match e {
      io.Error(error) => unreadable(path, error.unquoted())
      tasks.StopReport(stop) => unreadable(path, "{stop}")
    }
  }
}

fn not_written(name: Str, reason: Str) -> Omission {
  io.print_error(printf.replace_control_chars("date-detective: can't copy {name}: {reason}"))
  :not_written
}

// Returns none if the copy is saved. One that can't be written doesn't stop the rest.
fn save_copy(out: io.Folder, name: Str, draft: Draft) -> Omission? {
  claim result == match draft {
    :ready(_) => if output.save returned _ { none } else { some(Omission.not_written) }
    :no_year => some(Omission.no_year)
    :stopped(_) => some(Omission.not_written)
  }

  claim before output.save(folder, saved, contents) {
    identical(folder, out) and saved == name and draft is :ready(dated) and contents == dated[..]
  }

  match draft {
    :ready(contents) => {
      output.save(out, name, contents) catch e { return not_written(name, e.unquoted()) }
      none
    }
    :no_year => :no_year
    :stopped(reason) => not_written(name, reason)
  }
}

spec fn has_seen_log() -> Bool {
  any visit(_, _, _, _) returned found { found is some(section) and section.status is not :hidden }
}

spec fn was_visited(path: [u8]) -> Bool {
  any visit(_, visited, _, _) returned _ { visited == path }
}

spec fn was_found(section: Section) -> Bool {
  any visit(_, _, _, _) returned found { found == section }
}

spec fn was_printed(section: Section) -> Bool {
  any Console.print(text) returned _ { text == section.text() }
}

// Whether a log wasn't read, or its copy wasn't written.
spec fn has_lost_log() -> Bool {
  any visit(_, _, _, _) returned found { found is some(section) and section.status is :unreadable }
    or any save_copy(_, _, _) returned omission { omission is some(:not_written) }
}

// Whether a log isn't settled, or has no year for its copy.
spec fn has_undated_log() -> Bool {
  any visit(_, _, _, _) returned found { found is some(section) and is_unsettled(section.status) }
    or any save_copy(_, _, _) returned omission { omission is some(:no_year) }
}

spec fn was_dealt_with(section: Section) -> Bool {
  if section.status is :settled(kept) {
    any save_copy(_, name, draft) returned _ { name == section.name and kept == draft }
  }
}

fn run(options: Options) -> u8 {
  // It's 0 only if there's a log, and every log was read and settled, and copied if that's wanted.
  claim if succeeds {
    result
      == if has_lost_log() or not has_seen_log() { 2 } else if has_undated_log() { 1 } else { 0 }
  }

  claim if succeeds and options.copy_to is not none {
    every each: Section { not was_found(each) or was_dealt_with(each) }
  }

  // All that's saved is a settled log's own copy, under its name, in the folder that was made.
  claim before output.save(target, name, contents) {
    any output.create(_, _) returned made { identical(made, target) }
      and any visit(_, _, _, _) returned found {
        found is some(section)
          and section.name == name
          and section.status is :settled(some(:ready(dated)))
          and contents == dated[..]
      }
  }

  claim if options.copy_to is none {
    output.create never called
      and save_copy never called
      and output.save never called
      and output.discard never called
  }

  // Every name that's listed is visited, and what's found is printed.
  claim if succeeds {
    every path: Text { not was_listed(path) or was_visited(path) }
  }

  claim if succeeds {
    every each: Section { not was_found(each) or was_printed(each) }
  }

  claim before visit(_, _, _, given) { given == options }

  // Only a failure to list the folder itself, or to make the one for the copies, stops the run.
  // Then nothing is reported.
  claim if succeeds { io.Folder.list_names(_, "") returned _ } else { visit never called }
  claim if succeeds { output.create never failed }

  folder = io.Folder.open_to_read(options.folder.path())
  var pending = Pending(), outcomes = List<Outcome>()
  add_names(edit pending, folder, "")
  out = if options.copy_to is some(named) { output.create(named.path(), folder) } else { none }

  while pending.pop() is some(path) {
    invariant every name: Text {
      not was_listed(name) or was_visited(name) or pending.has(name)
    }

    invariant outcomes.is_empty() == not has_seen_log()
    invariant (any outcome in outcomes { outcome.omission is some(:not_read | :not_written) })
        == has_lost_log()
      and (every outcome in outcomes { outcome.omission is none })
        == not (has_lost_log() or has_undated_log())
    invariant if out is not none {
      every each: Section { not was_found(each) or was_dealt_with(each) }
    }

    section = visit(folder, path, edit pending, options) else continue
    Console.print(section.text())
    if section.status is :hidden { continue }
    omission = if out is some(opened) and section.status is :settled(some(draft)) {
      save_copy(opened, section.name, draft)
    } else {
      omission_for(section.status)
    }

    outcomes.push(Outcome { name: section.name, omission })
  }

  if outcomes.is_empty() {
    if options.copy_to is some(named) { output.discard(named.path()) }
    return io.report(2, "date-detective: there are no logs in {options.folder}")
  }

  if options.copy_to is some(named) { Console.print(summary.text(named.setting(), outcomes)) }
  summary.exit_code(outcomes)
}

// If the year is forgotten, FOLDER is taken for it, and cli would only say that FOLDER is missing.
fn reword(error: cli.Error) -> cli.Error {
  if error.reason is :too_few and Env.args().any(arg => arg.starts_with("--year")) {
    return cli.invalid("date-detective", "expected both --year N and FOLDER")
  }

  error
}

fn main() -> u8 {
  // A command line that's understood is always carried out, with its own options.
  claim cli.read<Options> called
  claim after cli.read<Options>(_) returned given { run(given) called }
  claim every run(_) returned exit_code { result == exit_code }
  claim if run failed _ { result == 2 }

  options = cli.read<Options>("date-detective") catch e { return cli.report(reword(e)) }
  run(options) catch e { io.report(2, "date-detective: {e}") }
}
