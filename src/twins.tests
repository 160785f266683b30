import ./audit
import ./samples { acked_write, demote, history_of, promote, write }

test "a surviving twin has the same department and reference, and the first stays stranded" {
  (first, second, expected) = each<(Str, Str, List<Caution>)>(
    ("Lab,R1", "Lab,R1", [:twin_survives(Position { branch: 1, seq: 1 })]),
    ("Lab,R1", "Lab,R2", []),
    ("Lab,R1", "Pharmacy,R1", []),
    ("Lab,", "Lab,", []),
  )
  logged = history_of([
    promote(0, "a", 1, 0) + acked_write(1, "a", 1, 1, first) + demote(2, "a", 1),
    promote(9, "b", 2, 0) + acked_write(10, "b", 2, 1, second),
  ])
  found = audit.examine(logged, samples.uncertainty)
  expect found.acknowledged.map(entry => entry.fate) == [:stranded, :surviving]
  expect found.acknowledged.map(entry => found.twins.cautions(entry)) == [expected, []]
}

test "a surviving twin counts even with no ack, but the last one with an ack is preferred" {
  (rows, seq) = each<(Text, Int)>(
    (write(10, "b", 2, 1, "Lab,R1"), 1),
    (acked_write(10, "b", 2, 1, "Lab,R1") + write(10, "b", 2, 2, "Lab,R1"), 1),
    (acked_write(10, "b", 2, 1, "Lab,R1") + acked_write(10, "b", 2, 2, "Lab,R1"), 2),
  )
  logged = history_of([
    promote(0, "a", 1, 0) + acked_write(1, "a", 1, 1, "Lab,R1") + demote(2, "a", 1),
    promote(9, "b", 2, 0) + rows,
  ])
  found = audit.examine(logged, samples.uncertainty)
  expect found.twins.cautions(found.acknowledged[0])
    == [:twin_survives(Position { branch: 1, seq })]
}
