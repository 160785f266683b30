// Finds the periods with two leaders or none. `uncertainty` is the most by which two clocks differ.
import ./history { Branch, Tenure }
import ./rows { BranchName }

pub type Doubt =
  | clocks         // The clocks could differ by enough to make it or to hide it.
  | silent_leader  // A leader logged nothing, and may have been either idle or down.
  | missing_log    // A leader whose log wasn't given may have led then.

pub type Certainty = certain | possible(Doubt)

// `end` is none if the period lasts until the logs end.
pub data Period { start: Moment, end: Moment?, certainty: Certainty }

pub type Leaders = two(BranchName, BranchName) | nobody

pub data Incident { period: Period, leaders: Leaders }

data Reign { name: BranchName, tenure: Tenure }

pub fn incidents(branches: [Branch], uncertainty: Duration) -> List<Incident> {
  require uncertainty >= 0s

  // Two leaders are only certain if they overlap by more than the clock uncertainty.
  claim every incident in result {
    if incident.leaders is :two(_, _) { is_cautious(incident.period, uncertainty) }
  }

  var reigns = branches.filter_map(branch => {
    Reign { name: branch.name, tenure: (try branch.leader).tenure }
  })

  reigns.sort_by(reign => (reign.tenure.start, reign.name.server[..], reign.name.term))
  var found = all_overlaps(reigns, uncertainty)
  has_every_log =
    branches.all(branch => branch.leader is not none and branch.unknown_start(branches) is none)
  for period in gaps(reigns, uncertainty, has_every_log) {
    found.push(Incident { period, leaders: :nobody })
  }

  found.sort_by(incident => incident.period.start)
  found
}

spec fn is_cautious(period: Period, uncertainty: Duration) -> Bool {
  period.certainty is :possible(_) or (period.end is some(end) and end - period.start > uncertainty)
}

// The reigns are in order of their start.
fn all_overlaps(reigns: [Reign], uncertainty: Duration) -> List<Incident> {
  require uncertainty >= 0s
  claim every incident in result { is_cautious(incident.period, uncertainty) }

  var found = List<Incident>()
  for at, first in reigns {
    for second in reigns[at + 1..] {
      if is_surely_before(first.tenure, second.tenure, uncertainty) { break }
      if first.name.server == second.name.server { continue }
      for period in overlaps(first.tenure, second.tenure, uncertainty) {
        found.push(Incident { period, leaders: :two(first.name, second.name) })
      }
    }
  }

  found
}

// Whether two spans share any time, once the second one's clock is corrected by `skew`
// microseconds.
spec fn really_overlap(a: (Moment, Moment?), b: (Moment, Moment?), skew: Int) -> Bool {
  (a.1 is not some(a_end) or b.0.micros() + skew < a_end.micros())
    and (b.1 is not some(b_end) or a.0.micros() < b_end.micros() + skew)
}

fn overlaps(a: Tenure, b: Tenure, uncertainty: Duration) -> List<Period> {
  require uncertainty >= 0s
  claim every period in result { is_cautious(period, uncertainty) }

  // A longer overlap is called certain.
  claim if min(a.last_seen, b.last_seen) - max(a.start, b.start) > uncertainty {
    result.any(period => period.certainty is :certain)
  }

  // However the clocks differ, what's called certain happened, and what may have is reported.
  claim every skew in -uncertainty.micros()..=uncertainty.micros() {
    if result.any(period => period.certainty is :certain) {
      really_overlap((a.start, a.last_seen), (b.start, b.last_seen), skew)
    }
  }

  claim every skew in -uncertainty.micros()..=uncertainty.micros() {
    if really_overlap((a.start, a.ended_by), (b.start, b.ended_by), skew) { not result.is_empty() }
  }

  if is_surely_before(a, b, uncertainty) or is_surely_before(b, a, uncertainty) { return [] }
  start = max(a.start, b.start)
  last_seen = min(a.last_seen, b.last_seen)
  ended_by = earlier_end(a.ended_by, b.ended_by)
  if last_seen - start > uncertainty {
    seen = Period { start, end: last_seen, certainty: :certain }
    return if ended_by == last_seen { [seen] } else { [seen, while_silent(last_seen, ended_by)] }
  }

  end = ended_by else return [while_silent(start, none)]
  [if end > max(start, last_seen) { while_silent(start, end) } else { too_close(start, end) }]
}

// The reigns are in order of their start.
fn gaps(reigns: [Reign], uncertainty: Duration, has_every_log: Bool) -> List<Period> {
  var found = List<Period>()
  var seen_last = reigns.first() else return found
  var all_ended_by = seen_last.tenure.ended_by
  for next in reigns[1..] {
    start = seen_last.tenure.last_seen
    end = next.tenure.start
    if start < end {
      found += split_gap(start, end, all_ended_by, uncertainty, has_every_log)
    } else if start - end < uncertainty and seen_last.name.server != next.name.server {
      found.push(too_close(start, end))
    }

    all_ended_by = later_end(all_ended_by, next.tenure.ended_by)
    if next.tenure.last_seen >= start { seen_last = next }
  }

  // If the last leader to be seen was still leading, then it's just the logs that end.
  if seen_last.tenure.ended_by is not none {
    found += split_gap(seen_last.tenure.last_seen, none, all_ended_by, uncertainty, has_every_log)
  }

  found
}

// Nobody was seen to lead from `start` to `end`, but until `all_ended_by` a silent leader may have.
fn split_gap(
  start: Moment,
  end: Moment?,
  all_ended_by: Moment?,
  uncertainty: Duration,
  has_every_log: Bool,
) -> List<Period> {
  vacant_from = all_ended_by else return [while_silent(start, end)]
  if end is some(until) and until <= vacant_from { return [while_silent(start, end)] }
  certainty: Certainty = if not has_every_log {
    :possible(:missing_log)
  } else if end is some(until) and until - vacant_from <= uncertainty {
    :possible(:clocks)
  } else {
    :certain
  }

  vacant = Period { start: vacant_from, end, certainty }
  if start < vacant_from { [while_silent(start, vacant_from), vacant] } else { [vacant] }
}

fn is_surely_before(first: Tenure, second: Tenure, uncertainty: Duration) -> Bool {
  first.ended_by is some(end) and second.start - end >= uncertainty
}

fn while_silent(start: Moment, end: Moment?) -> Period {
  Period { start, end, certainty: :possible(:silent_leader) }
}

// The period between two times whose true order isn't known.
fn too_close(a: Moment, b: Moment) -> Period {
  Period { start: min(a, b), end: max(a, b), certainty: :possible(:clocks) }
}

fn earlier_end(a: Moment?, b: Moment?) -> Moment? {
  if a is some(first) and b is some(second) { min(first, second) } else { a else b }
}

fn later_end(a: Moment?, b: Moment?) -> Moment? { max(try a, try b) }
