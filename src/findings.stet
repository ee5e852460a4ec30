// Tries every candidate on a log, and decides what can be said of it.
import ./formats { Format }
import ./logs { Record }
import ./strptime { Strptime }
import ./trials { Trial }

// How many timestamps go to the sandbox in one call.
const batch_size = 256

pub type Verdict =
  | settled
  | ambiguous(index: Size)  // the first record that the formats disagree on
  | no_fit

pub type Finding {
  pub readonly verdict: Verdict,
  pub readonly leaders: List<Trial>,  // the formats that fit
  pub readonly rivals: List<Trial>,   // all the others
}
  // No format that fits is left among the rivals, where its dates wouldn't be compared.
  claim every rival in @rivals { not rival.stands() }
  claim if @verdict is :no_fit {
    every leader in @leaders { not leader.stands() }
  } else {
    @leaders.size > 0 and every leader in @leaders { leader.stands() }
  }

  // A log is settled only if it makes no difference which of the formats is used.
  claim if @verdict is :settled {
    every leader in @leaders { leader.readings == @leaders[0].readings }
  }
  claim if @verdict is :ambiguous(index) {
    any leader in @leaders {
      leader.readings.get(index) != @leaders[0].readings.get(index)
    }
  }

fn advance(edit trial: Trial, records: [Record], batch: Size) {
  require trial.tried <= records.size
  claim trial.tried <= records.size and trial.format == old trial.format

  next = records[trial.tried..].first_items(batch)
  answers = Strptime.parse(trial.format.pattern, next.map(record => record.stamp))
  for at, record in next { trial.observe(record, answers[at]) }
}

fn run_trials(candidates: [Format], records: [Record], batch: Size) -> List<Trial> {
  claim result.size == candidates.size
  claim every trial in result { not trial.stands() or trial.tried == records.size }

  var all = candidates.map(format => Trial.new(format))
  while all.find_where(trial => trial.stands() and trial.tried < records.size) is some(at) {
    advance(edit all[at], records, batch)
  }

  all
}

fn compare(fits: [Trial], count: Size) -> Verdict {
  proved require fits.size > 0 and every fit in fits { fit.readings.size == count }
  claim match result {
    :settled => every fit in fits { fit.readings == fits[0].readings }
    :ambiguous(index) => any fit in fits { fit.readings.get(index) != fits[0].readings.get(index) }
    :no_fit => false
  }

  for index in 0..count {
    if fits.any(fit => fit.readings[index] != fits[0].readings[index]) { return :ambiguous(index) }
  }

  :settled
}

// `batch` makes no difference to the verdict.
pub fn investigate(candidates: [Format], records: [Record], batch: Size = batch_size) -> Finding {
  require records.size > 0 and batch > 0

  // Every candidate is accounted for, and one that fits has been tried on the whole log.
  claim result.leaders.size + result.rivals.size == candidates.size
  claim every leader in result.leaders {
    not leader.stands() or leader.readings.size == records.size
  }

  var leaders = List<Trial>(), rivals = List<Trial>()
  for trial in take run_trials(candidates, records, batch) {
    if trial.stands() { leaders.push(trial) } else { rivals.push(trial) }
  }

  verdict = if leaders.is_empty() { Verdict.no_fit } else { compare(leaders, records.size) }
  Finding { verdict, leaders, rivals }
}
