// Puts a finding into words.
import printf
import ./findings { Finding }
import ./logs { Logbook, Record }
import ./trials { Break, Fault, Trial }
import ./readings { Reading }

const max_quoted_bytes = 120
const max_listed_numbers = 10

spec fn is_plain(text: [u8]) -> Bool {
  text.size <= 120 and every byte in text { ' ' <= byte <= '~' }
}

// Logs come from strangers, and may hold anything.
fn quote(text: Str) -> Text {
  claim every byte in result.bytes { byte >= ' ' and byte != 127 }
  claim if is_plain(text) { result == text }

  shown = printf.replace_control_chars(text.first_bytes(max_quoted_bytes).replace("\t", " "))
  if text.size > max_quoted_bytes { "{shown}..." } else { shown }
}

fn cite(record: Record) -> Text {
  claim result.starts_with("line {record.number}: ")
  claim every byte in result.bytes { byte >= ' ' and byte != 127 }
  claim if is_plain(record.line) { result == "line {record.number}: {record.line}" }

  "line {record.number}: {quote(record.line)}"
}

fn count_lines(count: Int) -> Text { count.with_noun("line", "lines") }

fn name(trial: Trial) -> Text { "{trial.format.pattern} ({trial.format.order.label})" }

fn explain(fault: Fault, record: Record, records: [Record]) -> Text {
  claim match fault {
    :no_match => result == "doesn't match"
    :unread(_) => result.ends_with("unread")
    :unreal => result.starts_with("isn't a real date")
    :backward(_, after) => result.starts_with("time runs backward")
      and records.get(after.index) is some(earlier)
      and result.ends_with(" on line {earlier.number}")
  }

  match fault {
    :no_match => "doesn't match"
    :unread(from) => "leaves \"{quote(record.stamp[from..])}\" unread"
    :unreal => "isn't a real date and time from {readings.first_year} to {readings.last_year}"
    :backward(to, after) =>
      "time runs backward, to {to} from {after.reading} on line {records[after.index].number}"
  }
}

pub fn headline(finding: Finding) -> Text {
  claim result.starts_with("settled") == (finding.verdict is :settled)
  claim result.starts_with("AMBIGUOUS") == (finding.verdict is :ambiguous(_))
  claim (result == "NO FORMAT FITS") == (finding.verdict is :no_fit)

  count = finding.leaders.size
  match finding.verdict {
    :settled if count == 1 => "settled, 1 format fits"
    :settled => "settled, {count} formats fit and give the same dates"
    :ambiguous(_) => "AMBIGUOUS, {count} formats fit and give different dates, so none is chosen"
    :no_fit => "NO FORMAT FITS"
  }
}

fn add_counts(edit out: Text, logbook: Logbook) {
  out.add("  {logbook.records.size.with_noun("timestamp", "timestamps")}")
  skipped = logbook.skipped
  if not skipped.is_empty() {
    numbers = skipped.first_items(max_listed_numbers).map(number => "{number}").join(", ")
    more = if skipped.size > max_listed_numbers { ", ..." } else { "" }
    out.add(", and {count_lines(skipped.size)} with none (line {numbers}{more})")
  }

  out.add("\n")
}

spec fn shows_fits(text: [u8], fits: [Trial]) -> Bool {
  every fit in fits {
    fit.readings.first() is some(first)
      and fit.readings.last() is some(last)
      and text.contains(
        "  fits {fit.format.pattern} ({fit.format.order.label}): {first} to {last}\n"
      )
  }
}

fn add_fits(edit out: Text, fits: [Trial]) {
  claim out.starts_with(old out) and shows_fits(out, fits)

  for fit in fits {
    out.add("  fits {name(fit)}: {fit.readings[0]} to {fit.readings[fit.readings.size - 1]}\n")
  }
}

fn disagreement(fits: [Trial], records: [Record], index: Size) -> Text {
  require index < records.size
  claim result.starts_with("  they first differ on {cite(records[index])}\n")
  claim every fit in fits {
    fit.readings.get(index) is some(reading)
      and result.contains("    {fit.format.pattern} gives {reading}\n")
  }

  var out = "  they first differ on {cite(records[index])}\n"
  for fit in fits {
    out.add("    {fit.format.pattern} gives {fit.readings[index]}\n")
  }

  out
}

fn show_break(broken: Break, records: [Record]) -> Text {
  claim records.get(broken.index) is some(record)
    and result == "    {cite(record)}\n      {explain(broken.fault, record, records)}\n"

  record = records[broken.index]
  "    {cite(record)}\n      {explain(broken.fault, record, records)}\n"
}

// A format that comes close, and the lines that break it.
fn near_miss(trial: Trial, is_tied: Bool, records: [Record]) -> Text {
  spec lead = if is_tied { "  tied for closest: " } else { "  closest: " }
  claim result.starts_with(lead + trial.format.pattern + " (")
  claim every broken in trial.breaks { result.contains(show_break(broken, records)) }

  label = if is_tied { "tied for closest" } else { "closest" }
  var out = "  {label}: {name(trial)}, which breaks on {count_lines(trial.break_count)}\n"
  for broken in trial.breaks { out.add(show_break(broken, records)) }
  unlisted = trial.break_count - trial.breaks.size
  if unlisted > 0 { out.add("    and {unlisted} more\n") }
  out
}

spec fn shows_closest(text: [u8], closest: [Trial], records: [Record]) -> Bool {
  every trial in closest { text.contains(near_miss(trial, closest.size > 1, records)) }
}

fn add_closest(edit out: Text, closest: [Trial], records: [Record]) {
  claim out.starts_with(old out) and shows_closest(out, closest, records)

  if closest.is_empty() {
    out.add("  no format comes close, since none matches any timestamp\n")
  }

  for at, trial in closest {
    // What's been written is kept.
    invariant out.starts_with(old out)

    invariant every done in closest[..at] {
      out.contains(near_miss(done, closest.size > 1, records))
    }

    out.add(near_miss(trial, closest.size > 1, records))
  }
}

// Hundreds of candidates are nothing like any one log, and would bury the rivals that matter.
fn is_far_fetched(rival: Trial, leaders: [Trial]) -> Bool {
  rival.breaks[0].index == 0
    and not leaders.any(leader => leader.format.family == rival.format.family)
}

fn why_ruled_out(rival: Trial, record: Record, records: [Record]) -> Text {
  require rival.breaks.size > 0
  claim result.starts_with("    {rival.format.pattern}: ")
  claim result.contains(explain(rival.breaks[0].fault, record, records))

  "    {rival.format.pattern}: {explain(rival.breaks[0].fault, record, records)}\n"
}

fn count_unnamed(count: Size) -> Text {
  claim result.is_empty() == (count == 0)

  if count == 0 { "" } else { "    {count} formats of other shapes (--all lists them)\n" }
}

// One line of the log, and the rivals that it was the first to break.
fn ruled_out_by(index: Size, finding: Finding, records: [Record], lists_all: Bool) -> Text {
  require index < records.size

  // They're all named unless it's the first record, and no other rival is.
  spec blamed = finding.rivals.filter(rival => rival.breaks[0].index == index)
  spec named = blamed.filter(rival => lists_all or not is_far_fetched(rival, finding.leaders))
  claim if lists_all or index > 0 { named == blamed }
  claim result
    == "  ruled out by {cite(records[index])}\n"
      + named.flat_map(rival => why_ruled_out(rival, records[index], records).bytes)
      + count_unnamed(blamed.size - named.size)

  record = records[index]
  rivals = finding.rivals.filter(rival => rival.breaks[0].index == index)
  listed = rivals.filter(rival => lists_all or not is_far_fetched(rival, finding.leaders))
  var out = "  ruled out by {cite(record)}\n"
  for at, rival in listed {
    invariant out
      == "  ruled out by {cite(record)}\n"
        + listed[..at].flat_map(each => why_ruled_out(each, record, records).bytes)

    out.add(why_ruled_out(rival, record, records))
  }

  out + count_unnamed(rivals.size - listed.size)
}

spec fn shows_rivals(text: [u8], finding: Finding, records: [Record], lists_all: Bool) -> Bool {
  every rival in finding.rivals {
    rival.breaks[0].index < records.size
      and text.contains(ruled_out_by(rival.breaks[0].index, finding, records, lists_all))
  }
}

// The rivals that lasted longest come first.
fn add_rivals(edit out: Text, finding: Finding, records: [Record], lists_all: Bool) {
  claim out.starts_with(old out) and shows_rivals(out, finding, records, lists_all)

  blamed = Set.of(finding.rivals.map(rival => rival.breaks[0].index))
  indexes = blamed.keys().sorted().reversed()
  prove every rival in finding.rivals { indexes.has(rival.breaks[0].index) }
  for at, index in indexes {
    // What's been written is kept.
    invariant out.starts_with(old out)

    // It has a part for each line that's been dealt with.
    invariant every done in indexes[..at] {
      done < records.size and out.contains(ruled_out_by(done, finding, records, lists_all))
    }

    out.add(ruled_out_by(index, finding, records, lists_all))
  }
}

// The indented lines that go below the headline.
pub fn evidence(finding: Finding, logbook: Logbook, lists_all: Bool) -> Text {
  claim shows_rivals(result, finding, logbook.records, lists_all)
  claim if finding.verdict is :no_fit {
    shows_closest(result, finding.leaders, logbook.records)
  } else {
    shows_fits(result, finding.leaders)
  }

  claim if finding.verdict is :ambiguous(index) {
    index < logbook.records.size
      and result.contains(disagreement(finding.leaders, logbook.records, index))
  }

  // A closest fit is never passed off as a fit.
  claim if finding.verdict is :no_fit { add_fits never called }

  var out = ""
  add_counts(edit out, logbook)
  match finding.verdict {
    :settled => add_fits(edit out, finding.leaders)
    :ambiguous(index) => {
      add_fits(edit out, finding.leaders)
      differences = disagreement(finding.leaders, logbook.records, index)
      out.add(differences)
      prove appears_at(out, differences, out.size - differences.size)
    }
    :no_fit => add_closest(edit out, finding.leaders, logbook.records)
  }

  add_rivals(edit out, finding, logbook.records, lists_all)
  out
}
