// Tries every candidate on a log, and decides what can be said of it.
import ./formats { Format }
import ./logs { Record }
import ./readings { Year }
import ./rules
import ./strptime { Fields, Strptime }
import ./trials { Trial }

// The most timestamps that go to the sandbox in one call.
const batch_size = 1024

pub type Verdict =
  | settled
  | ambiguous(index: Size)  // the first record that the formats disagree on
  | no_fit

pub type Finding {
  pub readonly verdict: Verdict,
  pub readonly leaders: List<Trial>,  // the formats that fit, or else those that come closest
  pub readonly rivals: List<Trial>,   // all the others
}
  // No format that fits is left among the rivals, where its dates wouldn't be compared.
  claim every rival in @rivals { not rival.stands() }
  claim if @verdict is :no_fit {
    every leader in @leaders { not leader.stands() }
  } else {
    @leaders.size > 0 and every leader in @leaders { leader.stands() }
  }

  // No rival breaks on fewer lines than the closest fit.
  claim every leader in @leaders {
    every rival in @rivals { leader.break_count <= rival.break_count }
  }

  // A log is settled only if it makes no difference which of the formats is used.
  claim if @verdict is :settled {
    every leader in @leaders { leader.readings == @leaders[0].readings }
  }
  claim if @verdict is :ambiguous(index) {
    any leader in @leaders {
      leader.readings.get(index) != @leaders[0].readings.get(index)
    }
  }

  // The record that's named is in the log, and the formats agree on all those before it.
  claim if @verdict is :ambiguous(index) { agree_before(@leaders, index) }

  // The closest fits are tied with each other, and each is closer than every rival.
  claim if @verdict is :no_fit { are_closest(@leaders, @rivals) }

  // None is shown only if no format matches any timestamp.
  claim if @leaders.is_empty() {
    every rival in @rivals { not rival.has_matched }
  }

spec fn is_closer(one: Trial, other: Trial) -> Bool {
  one.has_matched
    and (not other.has_matched or (one.break_count, one.misfit) < (other.break_count, other.misfit))
}

spec fn are_closest(leaders: [Trial], rivals: [Trial]) -> Bool {
  every leader in leaders {
    leader.has_matched
      and every other in leaders { not is_closer(other, leader) }
      and every rival in rivals { is_closer(leader, rival) }
  }
}

spec fn agree_before(fits: [Trial], index: Int) -> Bool {
  every fit in fits {
    index < fit.readings.size
      and every i in 0..index { fit.readings.get(i) == fits[0].readings.get(i) }
  }
}

// Whether strptime has been asked about this timestamp under this format, and gave it this answer.
spec fn was_answered(format: Format, stamp: Str, answer: Fields?) -> Bool {
  any Strptime.parse(asked, stamps) returned answers {
    asked == format.pattern and any at in 0..stamps.size {
      stamps[at] == rules.question(format, stamp) and answers.get(at) == some(answer)
    }
  }
}

// Whether a trial has seen this log's records from the first on, each with its own answer.
spec fn follows(trial: Trial, records: [Record]) -> Bool {
  trial.tried <= records.size and every i, attempt in trial.seen {
    attempt.record == records[i]
      and was_answered(trial.format, attempt.record.stamp, attempt.answer)
  }
}

fn advance(edit trial: Trial, records: [Record], batch: Size) {
  require trial.tried < records.size and batch > 0
  claim old trial.tried < trial.tried <= records.size and trial.format == old trial.format
  claim trial.given_year == old trial.given_year
  claim trial.seen[..old trial.tried] == old trial.seen
  claim every i in old trial.tried..trial.tried {
    trial.seen[i].record == records[i]
      and was_answered(trial.format, records[i].stamp, trial.seen[i].answer)
  }

  // Most formats break on the first record, so the batches start small.
  next = records[trial.tried..].first_items(min(batch, trial.tried + 1))
  stamps = next.map(record => trial.format.for_strptime(record.stamp))
  answers = Strptime.parse(trial.format.pattern, stamps)
  for at, record in next {
    invariant trial.format == old trial.format and trial.tried == old trial.tried + at

    trial.observe(record, answers[at])
  }
}

fn fewest_breaks(all: [Trial]) -> Size {
  require all.size > 0
  claim every trial in all { result <= trial.break_count }
  claim any trial in all { result == trial.break_count }

  best = all.min_by(trial => trial.break_count) else panic("there's a trial")
  best.break_count
}

// Only a format that has the fewest breaks so far is taken further. So a wrong one is dropped at
// once if any fits, and otherwise as soon as it can't be the closest.
fn run_trials(candidates: [Format], records: [Record], year: Year?, batch: Size) -> List<Trial> {
  require candidates.size > 0 and batch > 0
  claim result.map(trial => trial.format) == candidates
  claim every trial in result { follows(trial, records) and trial.given_year == year }
  claim every trial in result {
    trial.tried == records.size or any other in result { other.break_count < trial.break_count }
  }

  var all = candidates.map(format => Trial.new(format, year))
  loop {
    // However far each trial has gone, it has seen only this log's records, with their own answers.
    invariant every trial in all { follows(trial, records) and trial.given_year == year }

    fewest = fewest_breaks(all)
    at = all.find_where(trial => trial.break_count == fewest and trial.tried < records.size)
      else return all
    advance(edit all[at], records, batch)
  }
}

fn compare(fits: [Trial], count: Size) -> Verdict {
  proved require fits.size > 0 and every fit in fits { fit.readings.size == count }
  claim match result {
    :settled => every fit in fits { fit.readings == fits[0].readings }
    :ambiguous(index) => any fit in fits { fit.readings.get(index) != fits[0].readings.get(index) }
    :no_fit => false
  }

  claim if result is :ambiguous(index) { agree_before(fits, index) }

  for index in 0..count {
    if fits.any(fit => fit.readings[index] != fits[0].readings[index]) { return :ambiguous(index) }
  }

  :settled
}

spec fn count_trials(all: [Trial], format: Format) -> Int {
  all.count(trial => trial.format == format)
}

fn is_contender(trial: Trial, fewest: Size) -> Bool {
  trial.has_matched and trial.break_count == fewest
}

// The closest formats break on the fewest lines, and of those have the least misfit. None is
// close if it matches nothing.
fn choose(take all: List<Trial>) -> (List<Trial>, List<Trial>) {
  require all.size > 0
  claim result.0.size + result.1.size == old all.size
  claim every format: Format {
    count_trials(result.0, format) + count_trials(result.1, format) == count_trials(old all, format)
  }

  claim every leader in result.0 { (old all).has(leader) }
  claim every leader in result.0 {
    every trial in old all { leader.break_count <= trial.break_count }
  }

  claim every rival in result.1 { (old all).has(rival) and not rival.stands() }
  claim if every trial in old all { not trial.stands() } { are_closest(result.0, result.1) }
  claim if result.0.is_empty() {
    every trial in old all { not is_contender(trial, fewest_breaks(old all)) }
  }

  fewest = fewest_breaks(all)
  var least_misfit = Int.max_value()
  for at, trial in all {
    invariant every other in all[..at] {
      if is_contender(other, fewest) { least_misfit <= other.misfit }
    }

    invariant least_misfit == Int.max_value()
      or any other in all { is_contender(other, fewest) and least_misfit == other.misfit }

    if is_contender(trial, fewest) { least_misfit = min(least_misfit, trial.misfit) }
  }

  var leaders = List<Trial>(), rivals = List<Trial>()
  for at, trial in take all {
    invariant if fewest > 0 {
      every leader in leaders {
        is_contender(leader, fewest) and leader.misfit == least_misfit
      }
        and every rival in rivals {
          not is_contender(rival, fewest) or rival.misfit > least_misfit
        }
    }

    invariant if leaders.is_empty() { rivals == (old all)[..at] }

    is_closest = is_contender(trial, fewest) and trial.misfit == least_misfit
    if trial.stands() or (fewest > 0 and is_closest) {
      leaders.push(trial)
    } else {
      rivals.push(trial)
    }
  }

  (leaders, rivals)
}

// `year` is the one that the log begins in, under any format that has none. `batch` makes no
// difference to the verdict or the leaders.
pub fn investigate(
  candidates: [Format],
  records: [Record],
  year: Year? = none,
  batch: Size = batch_size,
) -> Finding {
  require candidates.size > 0 and records.size > 0 and batch > 0

  // Every candidate is a leader or a rival, as often as it's listed, and no other format is.
  claim result.leaders.size + result.rivals.size == candidates.size
  claim every format: Format {
    count_trials(result.leaders, format) + count_trials(result.rivals, format)
      == candidates.count(candidate => candidate == format)
  }

  // Each leader has been tried on the whole log.
  claim every leader in result.leaders { leader.tried == records.size }

  // A rival is dropped early only once it has more breaks than the leaders have in the whole log.
  claim every rival in result.rivals {
    rival.tried == records.size
      or any leader in result.leaders { leader.break_count < rival.break_count }
  }

  // All that Trial claims about the records that it has seen is about this log and year.
  claim every leader in result.leaders { follows(leader, records) and leader.given_year == year }
  claim every rival in result.rivals { follows(rival, records) and rival.given_year == year }

  // So a fit's nth date is what strptime made of the log's nth timestamp.
  claim if result.verdict is not :no_fit {
    every fit in result.leaders {
      fit.readings.size == records.size and every i, record in records {
        was_answered(fit.format, record.stamp, fit.seen[i].answer)
          and fit.seen[i].record == record
          and rules.whole_reading(fit.format, fit.seen[i]) == fit.readings[i]
      }
    }
  }

  all = run_trials(candidates, records, year, batch)
  spec fewest = fewest_breaks(all)
  spec tried = all
  (leaders, rivals) = choose(all)
  prove any trial in tried { trial.break_count == fewest and trial.tried == records.size }
  prove if leaders.is_empty() { fewest == records.size }
  prove if leaders.is_empty() {
    every trial in tried { trial.break_count == fewest and trial.tried == records.size }
  }

  prove if leaders.size > 0 { leaders[0].break_count == fewest }
  has_fit = leaders.any(leader => leader.stands())
  verdict = if has_fit { compare(leaders, records.size) } else { Verdict.no_fit }
  Finding { verdict, leaders, rivals }
}
