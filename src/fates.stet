// Decides what became of each write, by tracing whose write the survivor holds at its number.
import ./ancestry { Ancestry }
import ./history { BranchId, Position }
import ./rows { Seq }

pub type Reason =
  | unconfirmed  // The logs don't show where the survivor's write at this number came from.
  | rival_branches  // The survivor may hold either this branch's history or another's here.
  | not_held  // It's in the survivor's history, but no server is known to hold that much of it.

pub type Fate = surviving | stranded | undetermined(Reason)

pub data Finding { position: Position, fate: Fate }

// `ancestries` has an item for each branch. One of the `survivors` is the branch that survived.
// `held_through` is the furthest that any server is left holding one of those.
pub data Evidence { ancestries: List<Ancestry>, survivors: List<BranchId>, held_through: Seq? }

// The branches whose write the survivor may hold, at each number in `from..=through`.
data Origins { from: Seq, through: Seq, authors: List<BranchId>, is_confirmed: Bool }

// The set has the survivors, and every branch that one of its members may have copied `seq` from.
pub spec fn is_closed(evidence: Evidence, seq: Int, set: Set<BranchId>) -> Bool {
  (every id in evidence.survivors { set.has(id) }) and every id, ancestry in evidence.ancestries {
    if set.has(id) and seq <= ancestry.base {
      every source in ancestry.sources { set.has(source) }
    }
  }
}

// Whether the survivor's write at `seq` may have come by way of this branch.
pub spec fn may_pass_on(evidence: Evidence, seq: Int, id: BranchId) -> Bool {
  every set: Set<BranchId> {
    if is_closed(evidence, seq, set) { set.has(id) }
  }
}

// A definite fate needs every route back from the survivor to be confirmed at each step. They all
// have to end on the write's own branch if it's surviving, and none may if it's stranded. A
// surviving write also has to be held.
pub spec fn is_justified(evidence: Evidence, finding: Finding) -> Bool {
  seq = finding.position.seq
  is_held = evidence.held_through is some(through) and seq <= through
  if finding.fate is :surviving and not is_held { return false }
  finding.fate is :undetermined(_) or every id, ancestry in evidence.ancestries {
    if may_pass_on(evidence, seq, id) {
      if seq > ancestry.base {
        (finding.fate is :surviving) == (id == finding.position.branch)
      } else {
        seq <= ancestry.confirmed
      }
    }
  }
}

spec fn accounts_for(evidence: Evidence, origins: Origins, seq: Int) -> Bool {
  every id, ancestry in evidence.ancestries {
    if may_pass_on(evidence, seq, id) {
      if seq > ancestry.base {
        origins.authors.has(id)
      } else {
        seq <= ancestry.confirmed or not origins.is_confirmed
      }
    }
  }
}

// The converse of `accounts_for`: each doubt and each author comes from a route.
spec fn adds_nothing(evidence: Evidence, origins: Origins, seq: Int) -> Bool {
  (every author in origins.authors {
    may_pass_on(evidence, seq, author)
      and evidence.ancestries.get(author) is some(ancestry)
      and seq > ancestry.base
  })
    and (origins.is_confirmed or any id, ancestry in evidence.ancestries {
      may_pass_on(evidence, seq, id) and ancestry.confirmed < seq <= ancestry.base
    })
}

// Whether each of these branches that inherited `seq` also inherited `number`.
spec fn inherit_through(evidence: Evidence, set: Set<BranchId>, seq: Int, number: Int) -> Bool {
  every id, ancestry in evidence.ancestries {
    if set.has(id) and seq <= ancestry.base { number <= ancestry.base }
  }
}

// Returns a finding for each write, in order of sequence number.
pub fn judge(evidence: Evidence, writes: [Position]) -> List<Finding> {
  claim is_permutation(result.map(finding => finding.position), writes)
  claim every finding in result { is_justified(evidence, finding) }

  // A write is only left undetermined if neither answer would be justified.
  claim every finding in result {
    if finding.fate is :undetermined(_) {
      not is_justified(evidence, Finding { ..finding, fate: :surviving })
        and not is_justified(evidence, Finding { ..finding, fate: :stranded })
    }
  }

  var findings = List<Finding>(), origins = trace_back(evidence, 0)
  in_order = writes.sorted_by(write => write.seq)  // One trace then serves a whole run of writes.
  for at, position in in_order {
    invariant findings.map(finding => finding.position) == in_order[..at]
    invariant every seq in origins.from..=origins.through { accounts_for(evidence, origins, seq) }
    invariant every seq in origins.from..=origins.through { adds_nothing(evidence, origins, seq) }

    if not origins.from <= position.seq <= origins.through {
      origins = trace_back(evidence, position.seq)
    }

    findings.push(Finding { position, fate: origins.fate(position, evidence.held_through) })
  }

  findings
}

fn Origins.fate(self, write: Position, held_through: Seq?) -> Fate {
  if not @is_confirmed { return :undetermined(:unconfirmed) }
  if not @authors.has(write.branch) { return :stranded }
  if @authors.any(author => author != write.branch) { return :undetermined(:rival_branches) }
  is_held = held_through is some(through) and write.seq <= through
  if is_held { :surviving } else { :undetermined(:not_held) }
}

fn trace_back(evidence: Evidence, seq: Seq) -> Origins {
  claim result.from == seq <= result.through
  claim every number in seq..=result.through { accounts_for(evidence, result, number) }
  claim every number in seq..=result.through { adds_nothing(evidence, result, number) }

  var origins = Origins { from: seq, through: Int.max_value(), authors: [], is_confirmed: true }
  reached = carriers(evidence, seq)
  for id, ancestry in evidence.ancestries {
    invariant every earlier, inherited in evidence.ancestries {
      if earlier < id and reached.has(earlier) and seq <= inherited.base {
        origins.through <= inherited.base
      }
    }

    invariant origins.is_confirmed or any earlier, inherited in evidence.ancestries {
      earlier < id and reached.has(earlier) and inherited.confirmed < seq <= inherited.base
    }

    if not reached.has(id) { continue }
    if seq > ancestry.base {
      origins.authors.push(id)
    } else if seq > ancestry.confirmed {
      origins.is_confirmed = false
      origins.through = min(origins.through, ancestry.base)
    } else {
      origins.through = min(origins.through, ancestry.confirmed)
    }
  }

  origins
}

// The branches by way of which the survivor's write at `seq` may have come.
fn carriers(evidence: Evidence, seq: Seq) -> Set<BranchId> {
  claim is_closed(evidence, seq, result)
  claim every number: Seq {
    if inherit_through(evidence, result, seq, number) {
      every id in result { may_pass_on(evidence, number, id) }
    }
  }

  var reached = Set<BranchId>(), pending = copy evidence.survivors
  while pending.pop() is some(id) {
    invariant every survivor in evidence.survivors {
      reached.has(survivor) or pending.has(survivor)
    }

    invariant every heir, inherited in evidence.ancestries {
      if reached.has(heir) and seq <= inherited.base {
        every source in inherited.sources { reached.has(source) or pending.has(source) }
      }
    }

    invariant every number: Seq {
      if inherit_through(evidence, reached, seq, number) {
        every other: BranchId {
          if reached.has(other) or pending.has(other) { may_pass_on(evidence, number, other) }
        }
      }
    }

    ancestry = evidence.ancestries[id]
    if reached.add(id) and seq <= ancestry.base { pending.extend(ancestry.sources) }
  }

  reached
}
