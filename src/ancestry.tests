import ./samples { demote, history_of, promote, replicated, write }

// Branch 0 is a/1, which writes 1 to 3.
const start: Text =
  promote(0, "a", 1, 0) + write(1, "a", 1, 1) + write(2, "a", 1, 2) + write(3, "a", 1, 3)

fn ancestry_of_b(lines: [Text]) -> Ancestry {
  logged = history_of([start, lines.join("")])
  id = logged.branches.find_where(branch => branch.name.server == "b") else panic("b was promoted")
  ancestries(logged, samples.uncertainty)[id]
}

test "a promotion inherits only what was confirmed and kept" {
  (base, confirmed) = each((1, 1), (2, 2), (3, 2))
  expect ancestry_of_b([replicated(2, "b", "a", 1, 2), promote(20, "b", 2, base)])
    == Ancestry { base, confirmed, sources: [0] }
}

test "with no confirmation, nothing is known of what was inherited" {
  expect ancestry_of_b([promote(20, "b", 2, 3)]) == Ancestry { base: 3, confirmed: 0, sources: [] }
}

test "data that moved unlogged may be from any earlier branch that reached its number" {
  (rival_start, sources) = each<(Int, List<BranchId>)>((10, [0, 1]), (22, [0, 1]), (23, [0]))
  rival = promote(rival_start, "c", 2, 1) + write(rival_start, "c", 2, 3)
  expect ancestry_of_b([rival, replicated(2, "b", "a", 1, 2), promote(20, "b", 3, 3)]).sources
    == sources
}

test "it can't be from a branch that only reached that number afterward" {
  (written, confirmed) = each((22, 2), (23, 0))
  b = replicated(2, "b", "a", 1, 2) + promote(20, "b", 2, 4)
  expect ancestry_of_b([write(written, "a", 1, 4), b]).confirmed == confirmed
}

test "data that moved unlogged is unknown while a server's log is missing" {
  (base, confirmed) = each((2, 2), (3, 0))
  b = replicated(2, "b", "a", 1, 2) + promote(20, "b", 2, base)
  expect ancestry_of_b([replicated(5, "c", "absent", 9, 1), b]).confirmed == confirmed
}

test "it's also unknown if a log has lost a term that a confirmation names, at its end or start" {
  d = replicated(each(1, 30), "d", "a", 1, 1)
  b = replicated(2, "b", "a", 1, 2) + promote(20, "b", 2, 3)
  expect ancestry_of_b([d, replicated(5, "c", "d", 9, 2), b]).confirmed == 0
}

test "a number that no log shows can be from a crashed leader, but not from a demoted one" {
  b = replicated(2, "b", "a", 1, 2) + promote(20, "b", 2, 4)
  expect ancestry_of_b([b]) == Ancestry { base: 4, confirmed: 2, sources: [0] }
  expect ancestry_of_b([demote(3, "a", 1), b]) == Ancestry { base: 4, confirmed: 0, sources: [] }
}
