// Works out where each branch's data may have come from. Usually that's just the parent that its
// server's log names, but a log can lag behind the data.
import ./history { Branch, BranchId, History, Leader }
import ./rows { Seq }

// The numbers above `base` are the branch's own writes. Those through `confirmed` were copied from
// one of the `sources`, and the logs don't say where the rest came from.
pub data Ancestry { base: Seq, confirmed: Seq, sources: List<BranchId> } where confirmed <= base

pub fn ancestries(logged: History, uncertainty: Duration) -> List<Ancestry> {
  has_every_log = logged.branches.all(branch => branch.leader is not none)
  logged.branches.map(branch => ancestry_of(branch, logged.branches, uncertainty, has_every_log))
}

fn ancestry_of(
  branch: Branch,
  branches: [Branch],
  uncertainty: Duration,
  has_every_log: Bool,
) -> Ancestry {
  leader = branch.leader else return unknown_through(Int.max_value())
  held = leader.held else return unknown_through(leader.base)
  base = leader.base
  if held.seq == base {
    return Ancestry { base, confirmed: base, sources: [held.branch] }
  }

  // The data moved after the log last placed it. It may even have been rewound onto another branch,
  // and a leader whose log is missing, even for just that term, could have supplied anything.
  if not has_every_log { return unknown_through(base) }
  var sources = suppliers(leader, branches, uncertainty)
  if sources.is_empty() and base > held.seq { return unknown_through(base) }
  sources.push_unique(held.branch)
  Ancestry { base, confirmed: min(held.seq, base), sources }
}

fn unknown_through(base: Seq) -> Ancestry { Ancestry { base, confirmed: 0, sources: [] } }

// The branches that may have written the number at which this leader was promoted. If no log shows
// that number, they're the ones whose last rows may have been lost in a crash.
fn suppliers(promoted: Leader, branches: [Branch], uncertainty: Duration) -> List<BranchId> {
  var shown = List<BranchId>(), cut_short = List<BranchId>()
  for id, branch in branches {
    if branch.leader is some(leader) {
      began_later = leader.tenure.start - promoted.tenure.start > uncertainty
      if began_later or leader.base >= promoted.base { continue }
    }

    if branch.tip >= promoted.base {
      shown.push(id)
    } else if not branch.was_demoted {
      cut_short.push(id)
    }
  }

  if shown.is_empty() { cut_short } else { shown }
}
