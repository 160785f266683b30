import ./samples { demote, history_of, promote, replicated, write }

fn names(lines: [Text]) -> List<Text> {
  logged = history_of([promote(0, "a", 1, 0), lines.join("")])
  candidates(logged, samples.uncertainty).map(id => "{logged.branches[id].name}")
}

test "the branch that's still led survives, even if its term is the older one" {
  expect names([demote(10, "a", 1), promote(9, "b", 2, 0), write(13, "b", 2, 1)]) == ["b/2"]
  expect names([promote(9, "b", 2, 0), demote(20, "b", 2), write(30, "a", 1, 1)]) == ["a/1"]
}

test "two leaders that never step down are both candidates, until one follows the other" {
  expect names([promote(9, "b", 2, 0)]) == ["a/1", "b/2"]
  expect names([promote(9, "b", 2, 0), replicated(20, "a", "b", 2, 0)]) == ["b/2"]
}

test "a leader that went silent doesn't win against a branch that outlived it" {
  expect names([promote(9, "b", 2, 0), demote(20, "b", 2)]) == ["a/1", "b/2"]
  expect names([replicated(20, "c", "b", 2, 5)]) == ["a/1", "b/2"]
}

test "nor does it win against one that the clocks allow to have outlived it" {
  (demoted, expected) =
    each<(Int, List<Text>)>((17, ["a/1"]), (18, ["a/1", "b/2"]), (22, ["a/1", "b/2"]))
  expect names([write(20, "a", 1, 1), promote(9, "b", 2, 0), demote(demoted, "b", 2)]) == expected
  expect names([demote(10, "a", 1), promote(9, "b", 2, 0)]) == ["a/1", "b/2"]
}

test "with no leader left, the candidates are what the servers hold" {
  both_demoted = demote(5, "a", 1) + promote(9, "b", 2, 0) + demote(20, "b", 2)
  expect names([both_demoted]) == ["a/1", "b/2"]
  expect names([both_demoted, replicated(15, "a", "b", 2, 0)]) == ["b/2"]
}

test "a leader whose log is missing may still lead, if a server is left following it" {
  following = replicated(5, "c", "b", 2, 5) + write(30, "a", 1, 1)
  expect names([following]) == ["a/1", "b/2"]
  expect names([following, replicated(1, "b", "a", 1, 0)]) == ["a/1", "b/2"]
}

test "with no follower left, it may still lead unless its own log goes on past that term" {
  followed = replicated(5, "c", "b", 2, 5) + write(30, "a", 1, 1) + replicated(31, "c", "a", 1, 1)
  expect names([followed]) == ["a/1", "b/2"]
  expect names([followed, replicated(7, "b", "a", 1, 0)]) == ["a/1", "b/2"]
  expect names([followed, replicated(8, "b", "a", 1, 0)]) == ["a/1"]
}
