// Branch 0 is the root. Branch 1 left it at 5, but only confirmed through 3.
const root = Ancestry { base: 0, confirmed: 0, sources: [] }
const child = Ancestry { base: 5, confirmed: 3, sources: [0] }

fn fates_of(evidence: Evidence, writes: [(BranchId, Seq)]) -> List<Fate> {
  judge(evidence, writes.map(((branch, seq)) => Position { branch, seq })).map(found => found.fate)
}

test "a parent's writes survive if confirmed, and are stranded after the fork" {
  evidence = Evidence { ancestries: [root, child], survivors: [1], held_through: Int.max_value() }
  unknown = Fate.undetermined(:unconfirmed)
  expect fates_of(evidence, [(0, 3), (0, 4), (0, 5), (0, 6), (1, 6), (1, Int.max_value())])
    == [:surviving, unknown, unknown, :stranded, :surviving, :surviving]
}

test "a branch can leave its parent below that parent's own start" {
  grandchild = Ancestry { base: 2, confirmed: 2, sources: [1] }
  evidence = Evidence {
    ancestries: [root, child, grandchild],
    survivors: [2],
    held_through: Int.max_value(),
  }

  expect fates_of(evidence, [(0, 2), (0, 3), (2, 3), (0, 4), (1, 6)])
    == [:surviving, :stranded, :surviving, :stranded, :stranded]
}

test "with two possible survivors, a fate is definite only where they agree" {
  evidence = Evidence {
    ancestries: [root, child, child],
    survivors: [0, 1],
    held_through: Int.max_value(),
  }

  disputed = Fate.undetermined(:rival_branches)
  expect fates_of(evidence, [(0, 3), (0, 6), (1, 6), (2, 6)])
    == [:surviving, disputed, disputed, :stranded]
}

test "a write past what's still held is undetermined, unless it's stranded anyway" {
  evidence = Evidence { ancestries: [root, child], survivors: [1], held_through: 6 }
  expect fates_of(evidence, [(1, 6), (1, 7), (0, 7)])
    == [:surviving, :undetermined(:not_held), :stranded]
}
