// Finds the periods with two leaders or none. `uncertainty` is the most by which two rows' times
// may be out of step: the stated uncertainty, plus the largest step back in any log.
part proofs/periods

import ./history { Branch, History, Tenure }
import ./rows { BranchName }

pub type Doubt =
  | clocks         // The clocks could differ by enough to make it or to hide it.
  | silent_leader  // A leader logged nothing, and may have been either idle or down.
  | missing_log    // A leader whose log wasn't given may have led then.

pub type Certainty = certain | possible(Doubt)

// `end` is none if the period lasts until the logs end.
pub data Period { start: Moment, end: Moment?, certainty: Certainty }

pub type Leaders = two(BranchName, BranchName) | nobody

pub data Incident { period: Period, leaders: Leaders }

data Reign { name: BranchName, tenure: Tenure }

// Whether the server may have been leading when its own clock showed `time`.
spec fn may_lead(tenure: Tenure, time: Moment) -> Bool {
  tenure.start <= time and (tenure.ended_by is not some(end) or time < end)
}

// Whether two servers may both have led at an instant when their clocks showed these times.
spec fn may_both_lead(
  a: Tenure,
  b: Tenure,
  a_time: Moment,
  b_time: Moment,
  uncertainty: Duration,
) -> Bool {
  may_lead(a, a_time)
    and may_lead(b, b_time)
    and a_time - b_time <= uncertainty
    and b_time - a_time <= uncertainty
}

// Whether the period has one of the two times, or a time between them.
spec fn touches(period: Period, a_time: Moment, b_time: Moment) -> Bool {
  period.start <= max(a_time, b_time)
    and (period.end is not some(end) or min(a_time, b_time) <= end)
}

spec fn names_both(incident: Incident, a: BranchName, b: BranchName) -> Bool {
  incident.leaders is :two(first, second)
    and ((first == a and second == b) or (first == b and second == a))
}

spec fn lists_overlaps(found: [Incident], a: Reign, b: Reign, uncertainty: Duration) -> Bool {
  a.name.server == b.name.server or every a_time: Moment, b_time: Moment {
    if may_both_lead(a.tenure, b.tenure, a_time, b_time, uncertainty) {
      any incident in found {
        names_both(incident, a.name, b.name) and touches(incident.period, a_time, b_time)
      }
    }
  }
}

// Every instant at which two servers may both have led is in a period that names them.
pub spec fn misses_no_overlap(
  found: [Incident],
  branches: [Branch],
  uncertainty: Duration,
) -> Bool {
  every a in branches {
    every b in branches {
      if a.leader is some(first) and b.leader is some(second) {
        lists_overlaps(
          found,
          Reign { name: a.name, tenure: first.tenure },
          Reign { name: b.name, tenure: second.tenure },
          uncertainty,
        )
      }
    }
  }
}

// Whether the server's own log shows it leading from one end of the period to the other.
spec fn led_throughout(tenure: Tenure, period: Period) -> Bool {
  tenure.start <= period.start and period.end is some(end) and end <= tenure.last_seen
}

// Whether the server's own log shows that this term had ended before the period, or began after it.
spec fn is_outside(tenure: Tenure, period: Period) -> Bool {
  (tenure.ended_by is some(ended) and ended <= period.start)
    or (period.end is some(end) and end <= tenure.start)
}

spec fn was_led_throughout(branches: [Branch], name: BranchName, period: Period) -> Bool {
  any branch in branches {
    branch.name == name and branch.leader is some(leader) and led_throughout(leader.tenure, period)
  }
}

// A period is only certain if the logs show it, for longer than the clocks could account for.
pub spec fn is_founded(incident: Incident, branches: [Branch], uncertainty: Duration) -> Bool {
  period = incident.period
  period.certainty is :possible(_) or match incident.leaders {
    :two(a, b) => a.server != b.server
      and is_cautious(period, uncertainty)
      and was_led_throughout(branches, a, period)
      and was_led_throughout(branches, b, period)
    :nobody => is_long(period, uncertainty) and every branch in branches {
      branch.leader is some(leader) and is_outside(leader.tenure, period)
    }
  }
}

spec fn is_long(period: Period, uncertainty: Duration) -> Bool {
  period.end is not some(end) or end - period.start > uncertainty
}

pub fn incidents(logged: History, uncertainty: Duration) -> List<Incident> {
  require uncertainty >= 0s

  claim every incident in result { is_founded(incident, logged.branches, uncertainty) }
  claim misses_no_overlap(result, logged.branches, uncertainty)

  branches = logged.branches
  var reigns = branches.filter_map(branch => {
    Reign { name: branch.name, tenure: (try branch.leader).tenure }
  })

  reigns.sort_by(reign => (reign.tenure.start, reign.name.server[..], reign.name.term))
  var found = all_overlaps(reigns, uncertainty)
  prove every a in reigns {
    every b in reigns { lists_overlaps(found, a, b, uncertainty) }
  } by {
    either_order(found, a, b, uncertainty)
  }

  prove every reign in reigns {
    any branch in branches {
      branch.name == reign.name and branch.leader is some(leader) and leader.tenure == reign.tenure
    }
  }

  prove misses_no_overlap(found, branches, uncertainty)
  spec overlapping = found

  // A leader may be unknown if a promotion is missing, or if nobody logged writing a branch's
  // start.
  are_all_leaders_known = branches.all(branch => {
    branch.leader is not none and logged.unknown_start(branch, uncertainty) is none
  })

  for period in gaps(reigns, uncertainty, are_all_leaders_known) {
    found.push(Incident { period, leaders: :nobody })
  }

  found.sort_by(incident => incident.period.start)
  prove every incident in overlapping { found.has(incident) }
  found
}

spec fn is_cautious(period: Period, uncertainty: Duration) -> Bool {
  period.certainty is :possible(_) or (period.end is some(end) and end - period.start > uncertainty)
}

fn all_overlaps(reigns: [Reign], uncertainty: Duration) -> List<Incident> {
  require uncertainty >= 0s
  proved require is_in_order(reigns)
  claim every incident in result { is_cautious(incident.period, uncertainty) }
  claim every incident in result { is_overlap_among(incident, reigns) }
  claim every i, first in reigns {
    every j, second in reigns {
      if i < j { lists_overlaps(result, first, second, uncertainty) }
    }
  }

  var found = List<Incident>()
  for at, first in reigns {
    // Each reign before this one has been compared with all that follow it.
    invariant every i, a in reigns {
      every j, b in reigns {
        if i < j and i < at { lists_overlaps(found, a, b, uncertainty) }
      }
    }

    for done, second in reigns[at + 1..] {
      // The earlier reigns are finished with.
      invariant every i, a in reigns {
        every j, b in reigns {
          if i < j and i < at { lists_overlaps(found, a, b, uncertainty) }
        }
      }

      // This one has been compared with those so far. Once a reign starts surely after it, so do
      // all the rest, which is why the loop may stop early.
      invariant every j, b in reigns {
        if at < j <= at + done { lists_overlaps(found, first, b, uncertainty) }
      }

      if is_surely_before(first.tenure, second.tenure, uncertainty) { break }
      if first.name.server == second.name.server { continue }
      for period in overlaps(first.tenure, second.tenure, uncertainty) {
        found.push(Incident { period, leaders: :two(first.name, second.name) })
      }
    }
  }

  found
}

// Whether two spans share any time, once the second one's clock is corrected by `skew`
// microseconds.
spec fn really_overlap(a: (Moment, Moment?), b: (Moment, Moment?), skew: Int) -> Bool {
  (a.1 is not some(a_end) or b.0.micros() + skew < a_end.micros())
    and (b.1 is not some(b_end) or a.0.micros() < b_end.micros() + skew)
}

fn overlaps(a: Tenure, b: Tenure, uncertainty: Duration) -> List<Period> {
  require uncertainty >= 0s
  claim every period in result { is_cautious(period, uncertainty) }

  claim every period in result {
    if period.certainty is :certain { led_throughout(a, period) and led_throughout(b, period) }
  }

  // A longer overlap is called certain.
  claim if min(a.last_seen, b.last_seen) - max(a.start, b.start) > uncertainty {
    result.any(period => period.certainty is :certain)
  }

  // However the clocks differ, what's called certain happened, and what may have is reported.
  claim every skew in -uncertainty.micros()..=uncertainty.micros() {
    if result.any(period => period.certainty is :certain) {
      really_overlap((a.start, a.last_seen), (b.start, b.last_seen), skew)
    }
  }

  claim every skew in -uncertainty.micros()..=uncertainty.micros() {
    if really_overlap((a.start, a.ended_by), (b.start, b.ended_by), skew) { not result.is_empty() }
  }

  claim every a_time: Moment, b_time: Moment {
    if may_both_lead(a, b, a_time, b_time, uncertainty) {
      any period in result { touches(period, a_time, b_time) }
    }
  }

  if is_surely_before(a, b, uncertainty) or is_surely_before(b, a, uncertainty) { return [] }
  start = max(a.start, b.start)
  last_seen = min(a.last_seen, b.last_seen)
  ended_by = earlier_end(a.ended_by, b.ended_by)
  if last_seen - start > uncertainty {
    seen = Period { start, end: last_seen, certainty: :certain }
    return if ended_by == last_seen { [seen] } else { [seen, while_silent(last_seen, ended_by)] }
  }

  end = ended_by else return [while_silent(start, none)]
  [if end > max(start, last_seen) { while_silent(start, end) } else { too_close(start, end) }]
}

fn gaps(reigns: [Reign], uncertainty: Duration, are_all_leaders_known: Bool) -> List<Period> {
  proved require is_in_order(reigns)
  claim every period in result {
    if period.certainty is :certain {
      are_all_leaders_known and is_vacant(period, reigns, uncertainty)
    }
  }

  var found = List<Period>()
  var seen_last = reigns.first() else return found
  var all_ended_by = seen_last.tenure.ended_by
  for done, next in reigns[1..] {
    invariant if all_ended_by is some(latest) {
      every at, reign in reigns {
        if at <= done { reign.tenure.ended_by is some(ended) and ended <= latest }
      }
    }

    start = seen_last.tenure.last_seen
    end = next.tenure.start
    if start < end {
      found += split_gap(start, end, all_ended_by, uncertainty, are_all_leaders_known)
    } else if start - end < uncertainty and seen_last.name.server != next.name.server {
      found.push(too_close(start, end))
    }

    all_ended_by = later_end(all_ended_by, next.tenure.ended_by)
    if next.tenure.last_seen >= start { seen_last = next }
  }

  // If the last leader to be seen was still leading, then it's just the logs that end.
  if seen_last.tenure.ended_by is not none {
    found += split_gap(
      seen_last.tenure.last_seen, none, all_ended_by, uncertainty, are_all_leaders_known,
    )
  }

  found
}

// Nobody was seen to lead from `start` to `end`, but until `all_ended_by` a silent leader may have.
fn split_gap(
  start: Moment,
  end: Moment?,
  all_ended_by: Moment?,
  uncertainty: Duration,
  are_all_leaders_known: Bool,
) -> List<Period> {
  vacant_from = all_ended_by else return [while_silent(start, end)]
  if end is some(until) and until <= vacant_from { return [while_silent(start, end)] }
  certainty: Certainty = if not are_all_leaders_known {
    :possible(:missing_log)
  } else if end is some(until) and until - vacant_from <= uncertainty {
    :possible(:clocks)
  } else {
    :certain
  }

  vacant = Period { start: vacant_from, end, certainty }
  if start < vacant_from { [while_silent(start, vacant_from), vacant] } else { [vacant] }
}

fn is_surely_before(first: Tenure, second: Tenure, uncertainty: Duration) -> Bool {
  first.ended_by is some(end) and second.start - end >= uncertainty
}

fn while_silent(start: Moment, end: Moment?) -> Period {
  Period { start, end, certainty: :possible(:silent_leader) }
}

// The period between two times whose true order isn't known.
fn too_close(a: Moment, b: Moment) -> Period {
  Period { start: min(a, b), end: max(a, b), certainty: :possible(:clocks) }
}

fn earlier_end(a: Moment?, b: Moment?) -> Moment? {
  if a is some(first) and b is some(second) { min(first, second) } else { a else b }
}

fn later_end(a: Moment?, b: Moment?) -> Moment? { max(try a, try b) }
