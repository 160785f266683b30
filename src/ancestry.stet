// Works out where each branch's data may have come from. Usually that's just the parent that its
// server's log names, but a log can lag behind the data.
import ./history { Branch, BranchId, History, Leader, Position }
import ./rows { Seq }

// The numbers above `base` are the branch's own writes. Those through `confirmed` were copied from
// one of the `sources`, and the logs don't say where the rest came from.
pub data Ancestry { base: Seq, confirmed: Seq, sources: List<BranchId> } where confirmed <= base

// Whether the branch `id` began low enough to write the number at which the leader was promoted,
// and neither began too late nor logged that write too late.
spec fn may_precede(
  logged: History,
  id: BranchId,
  promoted: Leader,
  uncertainty: Duration,
) -> Bool {
  branch = logged.branches.get(id) else return false
  leader = branch.leader else return true
  written = logged.writes.get(Position { branch: id, seq: promoted.base })
  leader.base < promoted.base
    and leader.tenure.start - promoted.tenure.start <= uncertainty
    and if written is some(write) { write.time - promoted.tenure.start <= uncertainty }
}

// Whether the logs show that it reached that number. If they show that of no branch, any whose log
// may have been cut short counts.
spec fn may_supply(logged: History, id: BranchId, promoted: Leader, uncertainty: Duration) -> Bool {
  branch = logged.branches.get(id) else return false
  is_shown = any at, other in logged.branches {
    may_precede(logged, at, promoted, uncertainty) and other.tip >= promoted.base
  }

  may_precede(logged, id, promoted, uncertainty)
    and if is_shown { branch.tip >= promoted.base } else { not branch.was_demoted }
}

// Whether this branch's log begins in time, and with data that already had the number at which the
// leader was promoted. No log says who wrote that data.
spec fn began_with(branch: Branch, promoted: Leader, uncertainty: Duration) -> Bool {
  branch.leader is some(leader)
    and leader.held is none
    and leader.base >= promoted.base
    and leader.tenure.start - promoted.tenure.start <= uncertainty
}

// Whether the data with which `heir` was promoted may be the history of the branch `source`.
pub spec fn may_inherit(
  logged: History,
  heir: Branch,
  source: BranchId,
  uncertainty: Duration,
) -> Bool {
  leader = heir.leader else return false
  held = leader.held else return false
  source == held.branch
    or (held.seq != leader.base and may_supply(logged, source, leader, uncertainty))
}

// Whether the logs say where `heir` got its write at `seq`: its server had logged holding that
// number, and its data either stayed put, or moved in a way that the logs can account for.
pub spec fn is_traceable(logged: History, heir: Branch, seq: Int, uncertainty: Duration) -> Bool {
  leader = heir.leader else return false
  held = leader.held else return false
  is_explained = (every branch in logged.branches { branch.leader is not none })
    and (every branch in logged.branches { not began_with(branch, leader, uncertainty) })
    and (leader.base < held.seq
      or any id, _ in logged.branches { may_supply(logged, id, leader, uncertainty) })

  seq <= held.seq and seq <= leader.base and (held.seq == leader.base or is_explained)
}

pub spec fn describes(
  ancestry: Ancestry,
  heir: Branch,
  logged: History,
  uncertainty: Duration,
) -> Bool {
  ancestry.base == (heir.leader?.base else Int.max_value())
    and (every seq: Seq {
      if seq > 0 {
        (seq <= ancestry.confirmed) == is_traceable(logged, heir, seq, uncertainty)
      }
    })
    and if ancestry.confirmed > 0 {
      every source: BranchId {
        ancestry.sources.has(source) == may_inherit(logged, heir, source, uncertainty)
      }
    }
}

pub fn ancestries(logged: History, uncertainty: Duration) -> List<Ancestry> {
  claim result.size == logged.branches.size
  claim every id, branch in logged.branches { describes(result[id], branch, logged, uncertainty) }

  has_every_promotion = logged.branches.all(branch => branch.leader is not none)
  logged.branches.map(branch => ancestry_of(branch, logged, uncertainty, has_every_promotion))
}

fn ancestry_of(
  branch: Branch,
  logged: History,
  uncertainty: Duration,
  has_every_promotion: Bool,
) -> Ancestry {
  claim if has_every_promotion == (every other in logged.branches { other.leader is not none }) {
    describes(result, branch, logged, uncertainty)
  }

  leader = branch.leader else return unknown_through(Int.max_value())
  held = leader.held else return unknown_through(leader.base)
  base = leader.base
  if held.seq == base {
    return Ancestry { base, confirmed: base, sources: [held.branch] }
  }

  // The data moved after the log last placed it. It may even have been rewound onto another branch,
  // and a leader whose log is missing, even for just that term, could have supplied anything.
  if not has_every_promotion or may_predate_logs(leader, logged.branches, uncertainty) {
    return unknown_through(base)
  }

  var sources = suppliers(leader, logged, uncertainty)
  if sources.is_empty() and base > held.seq { return unknown_through(base) }
  sources.push_unique(held.branch)
  Ancestry { base, confirmed: min(held.seq, base), sources }
}

fn unknown_through(base: Seq) -> Ancestry { Ancestry { base, confirmed: 0, sources: [] } }

// Whether this leader's data may be what some server already had when its log began.
fn may_predate_logs(promoted: Leader, branches: [Branch], uncertainty: Duration) -> Bool {
  claim result == any branch in branches { began_with(branch, promoted, uncertainty) }

  branches.any(branch => {
    branch.leader is some(first)
      and first.held is none
      and first.base >= promoted.base
      and first.tenure.start - promoted.tenure.start <= uncertainty
  })
}

// The branches that may have written the number at which this leader was promoted. If no log shows
// that number, they're the ones whose last rows may have been lost in a crash.
fn suppliers(promoted: Leader, logged: History, uncertainty: Duration) -> List<BranchId> {
  claim every id: BranchId {
    result.has(id) == may_supply(logged, id, promoted, uncertainty)
  }

  branches = logged.branches
  var shown = List<BranchId>(), cut_short = List<BranchId>()
  for id, branch in branches {
    invariant every other: BranchId {
      shown.has(other)
        == (other < id
          and may_precede(logged, other, promoted, uncertainty)
          and branches[other].tip >= promoted.base)
    }

    invariant every other: BranchId {
      cut_short.has(other)
        == (other < id
          and may_precede(logged, other, promoted, uncertainty)
          and branches[other].tip < promoted.base
          and not branches[other].was_demoted)
    }

    if not logged.was_in_time(id, promoted, uncertainty) { continue }
    if branch.tip >= promoted.base {
      shown.push(id)
    } else if not branch.was_demoted {
      cut_short.push(id)
    }
  }

  if shown.is_empty() { cut_short } else { shown }
}
