// Puts together all that the report says about a history.
part proofs/audit

import ./ancestry
import ./answers { Answer, Answers }
import ./entries { Duty, Entry }
import ./fates { Evidence, Finding }
import ./history { BranchId, History, Position, Write }
import ./lookups { Conclusions }
import ./periods { Incident }
import ./survivor
import ./twins { Twins }
import ./warnings { Warning }

pub type Uncertainty = Duration where it >= 0s, "can't be negative"

pub data Audit {
  history: History,
  stated_uncertainty: Uncertainty,
  uncertainty: Uncertainty,   // That, plus the largest step back in any log.
  survivors: List<BranchId>,  // There are several if the logs can't decide.
  is_survivor_stated: Bool,
  has_answers: Bool,  // There's a file of answers, even if it has no rows.
  incidents: List<Incident>,
  warnings: List<Warning>,
  acknowledged: List<Entry>,
  unacknowledged: List<Entry>,
  twins: Twins,
}

spec fn may_be_in_use(
  logged: History,
  uncertainty: Duration,
  stated_survivor: BranchId?,
  id: Int,
) -> Bool {
  if stated_survivor is some(named) {
    id == named
  } else {
    survivor.may_have_survived(logged, uncertainty, id)
  }
}

// A way in which the survivor may have come by its write at `seq`. The route starts at a branch
// that may be in use, and each branch on it may have inherited that number from the next.
spec fn is_route(audit: Audit, seq: Int, route: [BranchId]) -> Bool {
  last = route.last() else return false
  if route.size == 1 { return audit.survivors.has(last) }
  heir = audit.history.branches.get(route[route.size - 2]) else return false
  is_route(audit, seq, route[..route.size - 1])
    and heir.leader is some(leader)
    and seq <= leader.base
    and ancestry.may_inherit(audit.history, heir, last, audit.uncertainty)
}

// If this branch wrote the entry's number itself, the entry survives just if it's this branch's.
// Otherwise the logs have to say where the branch got that number.
spec fn bears_out(audit: Audit, entry: Entry, id: Int) -> Bool {
  branch = audit.history.branches.get(id) else return true
  if branch.leader is some(leader) and entry.position.seq > leader.base {
    (entry.logged_fate is :surviving) == (id == entry.position.branch)
  } else {
    ancestry.is_traceable(audit.history, branch, entry.position.seq, audit.uncertainty)
  }
}

// The logs only make a write surviving or stranded if every route bears that out. No write is
// numbered 0.
spec fn is_safe(audit: Audit, entry: Entry) -> Bool {
  entry.logged_fate is :undetermined(_) or entry.position.seq == 0 or every route: List<BranchId> {
    if is_route(audit, entry.position.seq, route) and route.last() is some(id) {
      bears_out(audit, entry, id)
    }
  }
}

// Whether some server's log ends with it holding a possible survivor, at least as far as `seq`.
spec fn is_still_held(audit: Audit, seq: Int) -> Bool {
  any _, server in audit.history.servers {
    server.holds is some(held) and audit.survivors.has(held.branch) and seq <= held.seq
  }
}

spec fn is_judged(evidence: Evidence, entry: Entry) -> Bool {
  fates.is_justified(evidence, Finding { position: entry.position, fate: entry.logged_fate })
}

// The entry repeats its answers. It has each definite verdict that the logs or the lookups give, so
// those agree, and otherwise it keeps the logs' reason. A shared `yes` gives no verdict, and only
// stands where the write survives without it.
spec fn follows_answers(writes: Map<Position, Write>, answers: Answers, entry: Entry) -> Bool {
  at = entry.position
  entry.is_resent == (answers.get(at)?.is_resent == true)
    and entry.was_found == (answers.get(at)?.lookup else answers.get(at)?.shared_yes)?.is_found
    and (answers.get(at)?.shared_yes is none or entry.fate is :surviving)
    and (entry.fate is :surviving)
      == (entry.logged_fate is :surviving or lookups.is_kept(writes, answers, at))
    and (entry.fate is :stranded)
      == (entry.logged_fate is :stranded or lookups.is_lost(writes, answers, at))
    and if entry.fate is :undetermined(_) { entry.fate == entry.logged_fate }
}

pub fn examine(
  take logged: History,
  stated_uncertainty: Uncertainty,
  stated_survivor: BranchId? = none,
  answers_file: Answers? = none,
) -> Audit {
  // Only answers can be refused.
  claim if answers_file is none { succeeds }

  // Every acknowledged write has exactly one entry, and nothing else has one.
  claim if succeeds {
    every position: Position {
      result.acknowledged.count(entry => entry.position == position)
        == if (old logged).writes.get(position)?.is_acknowledged == true { 1 } else { 0 }
    }
  }

  // The same goes for the list of the other writes.
  claim if succeeds {
    every position: Position {
      result.unacknowledged.count(entry => entry.position == position)
        == if (old logged).writes.get(position)?.is_acknowledged == false { 1 } else { 0 }
    }
  }

  claim if succeeds {
    identical(result.history, old logged) and result.stated_uncertainty == stated_uncertainty
  }

  // Each claim below allows for the largest step back, on top of all that was stated.
  claim if succeeds {
    result.uncertainty == stated_uncertainty + (old logged).largest_step
      and result.uncertainty >= stated_uncertainty
  }

  claim if succeeds {
    every id: BranchId {
      result.survivors.has(id) == may_be_in_use(old logged, result.uncertainty, stated_survivor, id)
    }
  }

  // Each entry has its own write's department and reference, and a fate that the logs justify.
  claim if succeeds {
    every entry in result.acknowledged + result.unacknowledged {
      (old logged).writes.get(entry.position) == entry.write and is_safe(result, entry)
    }
  }

  // Whatever the routes say, the logs can't show that a write survived unless some server is left
  // with it.
  claim if succeeds {
    every entry in result.acknowledged + result.unacknowledged {
      if entry.logged_fate is :surviving { is_still_held(result, entry.position.seq) }
    }
  }

  claim if succeeds {
    every entry in result.acknowledged + result.unacknowledged {
      if answers_file is some(answers) {
        follows_answers((old logged).writes, answers, entry)
      } else {
        entry.fate == entry.logged_fate and not entry.is_resent
      }
    }
  }

  claim if succeeds and is_all_clear(result) {
    every entry in result.acknowledged { is_stored_once(entry) }
  }

  // With nobody in charge, a standby that's behind may be promoted next, so only the user can say
  // that all is well.
  claim if succeeds and is_all_clear(result) and stated_survivor is none {
    any branch in result.history.branches {
      survivor.may_be_in_charge(result.history, result.uncertainty, branch)
    }
  }

  // Only a demotion shows that a write with no ack in the log was never acknowledged.
  claim if succeeds and is_all_clear(result) {
    every entry in result.unacknowledged {
      is_stored_once(entry)
        or result.history.branches.get(entry.position.branch)?.was_demoted != false
    }
  }

  claim if succeeds {
    periods.misses_no_overlap(result.incidents, (old logged).branches, result.uncertainty)
  }

  claim if succeeds {
    every incident in result.incidents {
      periods.is_founded(incident, (old logged).branches, result.uncertainty)
    }
  }

  // If clocks step back together, one's row from before the step may meet another's from after it.
  uncertainty = stated_uncertainty + logged.largest_step
  candidates = survivor.candidates(logged, uncertainty)
  survivors: List<BranchId> = if stated_survivor is some(id) { [id] } else { candidates }

  evidence = Evidence {
    ancestries: ancestry.ancestries(logged, uncertainty),
    survivors,
    held_through: survivor.held_through(logged, survivors),
  }

  answers = answers_file else Map()
  conclusions = lookups.conclude(logged.writes, answers)
  acknowledged = list_entries(logged.writes, evidence, answers, conclusions, is_acknowledged: true)
  unacknowledged =
    list_entries(logged.writes, evidence, answers, conclusions, is_acknowledged: false)
  is_survivor_stated = stated_survivor is not none
  found = Audit {
    stated_uncertainty,
    uncertainty,
    survivors,
    is_survivor_stated,
    has_answers: answers_file is not none,
    incidents: periods.incidents(logged, uncertainty),
    warnings: warnings.find(
      logged,
      uncertainty,
      candidates,
      survivors,
      is_survivor_stated,
      unacknowledged
        .filter(entry => not (entry.fate is :stranded and entry.is_resent))
        .map(entry => Finding { position: entry.position, fate: entry.fate }),
    ),
    twins: Twins.new(acknowledged, unacknowledged),
    acknowledged,
    unacknowledged,
    history: logged,
  }

  prove if stated_survivor is none and found.survivors.size == 1 and found.warnings.size == 0 {
    any branch in found.history.branches {
      survivor.may_be_in_charge(found.history, uncertainty, branch)
    }
  } by {
    prove candidates.has(candidates[0])
  }

  prove is_evidence_for(evidence, found)  // So what was proved of the evidence holds of the logs.
  prove every entry in found.acknowledged { is_safe(found, entry) } by {
    judged_is_safe(evidence, found, entry)
  }

  // The same goes for the writes that were never acknowledged.
  prove every entry in found.unacknowledged { is_safe(found, entry) } by {
    judged_is_safe(evidence, found, entry)  // Both lists were judged on the same evidence.
  }

  found
}

// Whether the database has just one of this write and its resent copy.
spec fn is_stored_once(entry: Entry) -> Bool {
  if entry.is_resent { entry.fate is :stranded } else { entry.fate is :surviving }
}

pub spec fn is_all_clear(audit: Audit) -> Bool {
  audit.warnings.size == 0
    and audit.survivors.size == 1
    and every entry in audit.acknowledged + audit.unacknowledged {
      if entry.write.is_acknowledged or entry.is_resent { is_stored_once(entry) }
    }
}

pub fn Audit.needs_attention(self) -> Bool {
  claim result == not is_all_clear(self)

  not @warnings.is_empty() or @survivors.size != 1 or Duty.all.any(duty => @duty_count(duty) > 0)
}

pub fn Audit.duty_count(self, duty: Duty) -> Int {
  @acknowledged.count(entry => entry.duty() == duty)
    + @unacknowledged.count(entry => entry.duty() == duty)
}

// For each branch, the write whose lookup settles about half of those that are left, whatever the
// answer. It has to have a reference of its own, or a `yes` would settle nothing else.
pub fn Audit.next_lookups(self) -> List<Entry> {
  shared = lookups.shared_senders(@history.writes)
  @acknowledged  // These are in order of number.
    .filter(entry => entry.duty() is :look_up)
    .filter(
      entry => not (entry.write.sender.reference.is_empty() or shared.has(entry.write.sender))
    )
    .group_by(entry => entry.position.branch)
    .map((_, choices) => choices[choices.size / 2])
}

fn list_entries(
  writes: Map<Position, Write>,
  evidence: Evidence,
  answers: Answers,
  conclusions: Conclusions,
  is_acknowledged: Bool,
) -> List<Entry> {
  claim if succeeds {
    every position: Position {
      result.count(entry => entry.position == position)
        == if writes.get(position)?.is_acknowledged == is_acknowledged { 1 } else { 0 }
    }
  }

  claim if succeeds {
    every entry in result {
      writes.get(entry.position) == entry.write and is_judged(evidence, entry)
    }
  }

  claim if succeeds and lookups.are_concluded(writes, answers, conclusions) {
    every entry in result { follows_answers(writes, answers, entry) }
  }

  claim if conclusions.size == 0 and (every _, answer in answers { answer.shared_yes is none }) {
    succeeds
  }

  positions = writes.keys().filter(position => writes[position].is_acknowledged == is_acknowledged)
  findings = fates.judge(evidence, positions)
  lookups.refuse_contradictions(findings, conclusions)
  lookups.refuse_ambiguous_lookups(findings, answers, conclusions)
  found = findings.map(finding => {
    position = finding.position
    answer = answers.get(position) else Answer {}
    Entry {
      position,
      write: writes[position],
      logged_fate: finding.fate,
      fate: lookups.settle(finding.fate, conclusions.get(position)),
      was_found: (answer.lookup else answer.shared_yes)?.is_found,
      is_resent: answer.is_resent,
    }
  })

  prove every position: Position {
    positions.count(other => other == position)
      == if writes.get(position)?.is_acknowledged == is_acknowledged { 1 } else { 0 }
  }

  spec judged = findings.map(finding => finding.position)
  prove every position: Position {
    judged.count(other => other == position) == positions.count(other => other == position)
  }

  found
}
