import time
import ./audit
import ./cluster { Faults }
import ./samples { demote, history_of, promote, replicated, write }

// Branch 0 is a/1, which starts after 100.
fn concerns(lines: [Text], stated_survivor: BranchId? = none) -> List<Concern> {
  logged = history_of([promote(0, "a", 1, 100), lines.join("")])
  audit.examine(logged, samples.uncertainty, stated_survivor).warnings
    .map(warning => warning.concern)
}

test "numbers that are skipped, or confirmed but never logged, are missing" {
  expect concerns([write(1, "a", 1, 101), write(2, "a", 1, 102)]) == []
  expect concerns([write(1, "a", 1, 101), write(2, "a", 1, 104)]) == [:missing_writes(2, 102)]
  expect concerns([replicated(1, "b", "a", 1, 101)]) == [:missing_writes(1, 101)]
  expect concerns([write(1, "a", 1, Int.max_value())])
    == [:missing_writes(Int.max_value() - 101, 101)]
}

test "a leader whose log wasn't given is noticed, by its name or by its writes" {
  expect concerns([demote(1, "a", 1), replicated(9, "a", "b", 2, 105)]) == [:no_promotion]
  expect concerns([demote(1, "a", 1), promote(9, "a", 3, 105)]) == [:unknown_start(105)]
}

test "so is one that wrote before a later leader's log begins" {
  (base, expected) = each<(Int, List<Concern>)>((99, []), (101, []), (102, [:unknown_start(102)]))
  lines = [write(1, "a", 1, 101), demote(2, "a", 1), promote(9, "b", 3, base)]
  expect concerns(lines) == expected
}

test "a write that's made after a promotion doesn't explain the number at which that began" {
  (written, expected) = each<(Int, List<Concern>)>((22, []), (23, [:unknown_start(101)]))
  b = replicated(1, "b", "a", 1, 100) + promote(20, "b", 2, 101) + demote(21, "b", 2)
  expect concerns([b, write(written, "a", 1, 101)]) == [Concern.acks_in_doubt(1)] + expected
}

test "a confirmation can't come before its write by more than the clocks differ" {
  expect concerns([write(10, "a", 1, 101), replicated(8, "b", "a", 1, 101)]) == []
  expect concerns([write(10, "a", 1, 101), replicated(7, "b", "a", 1, 101)])
    == [:confirmed_early(3s)]
  expect concerns([replicated(-5, "b", "a", 1, 100)]) == [:confirmed_early(5s)]
}

test "that limit is the stated uncertainty" {
  logged = history_of([promote(10, "a", 1, 0), replicated(7, "b", "a", 1, 0)])
  expect audit.examine(logged, 3s).warnings == []
}

test "a step back in any log adds to that limit" {
  (confirmed, expected) = each<(Int, List<Concern>)>((7, []), (6, [:confirmed_early(4s)]))
  stepped = replicated(21, "c", "a", 1, 101) + replicated(20, "c", "a", 1, 101)
  expect concerns([write(10, "a", 1, 101), replicated(confirmed, "b", "a", 1, 101), stepped])
    == expected
}

test "a stated survivor is compared with the logs" {
  expect concerns([promote(9, "b", 2, 100)], stated_survivor: 1) == [:log_stops]
  expect concerns([demote(5, "a", 1), promote(9, "b", 2, 100)], stated_survivor: 0)
    == [:unlikely_survivor, :log_stops]
}

test "if nobody leads at the end, each possible survivor gets a warning, unless one is stated" {
  (last_row, warned) = each<(Text, List<BranchId>)>(
    ("", [0, 1]),
    (replicated(30, "a", "b", 2, 100), [1]),
    (promote(30, "a", 3, 100), []),
  )
  logged = history_of([
    promote(0, "a", 1, 100) + demote(5, "a", 1),
    promote(9, "b", 2, 100) + demote(20, "b", 2),
    last_row,
  ])
  expect audit.examine(logged, samples.uncertainty).warnings
    == warned.map(branch => Warning { branch, concern: :nobody_leads })
  expect audit.examine(logged, samples.uncertainty, each(0, 1)).warnings
    .all(warning => warning.concern is not :nobody_leads)
}

test "a leader that came back as a standby doesn't lead, but one that's cut off may" {
  expect concerns([replicated(9, "a", "a", 1, 100)]) == [:nobody_leads]
  followed = demote(1, "a", 1) + replicated(9, "a", "b", 2, 105)
  expect concerns([followed, replicated(11, "b", "a", 1, 100)]) == [:no_promotion]
  expect concerns([followed, replicated(12, "b", "a", 1, 100)])
    == [:nobody_leads, :no_promotion, :nobody_leads]
}

// The log as it would have been if it had been taken at that time, by its server's clock.
fn taken_at(log: Str, moment: Moment) -> Text {
  var taken = ""
  for line in log.lines() {
    if (time.parse(line.cut(',').0) else panic("a row begins with its time")) > moment { break }
    taken.add("{line}\n")
  }

  taken
}

test "what's missing before a promotion isn't made up for by anything that happens after it" {
  faults = Faults {
    late_confirmations: true,
    unlogged_rewinds: each(false, true),
    loss: each(:whole_log, :log_start, :log_end),
  }

  for seed in 0..500 {
    logs = cluster.run_night(seed, faults).logs
    whole = audit.examine(history_of(logs), samples.uncertainty)
    if whole.warnings.any(warning => warning.concern is not :nobody_leads | :acks_in_doubt(_)) {
      continue
    }

    for branch in whole.history.branches {
      leader = branch.leader else panic("a missing promotion gets a warning")

      // By then, every clock has passed the promotion, even one that steps back.
      just_after = leader.tenure.start + samples.uncertainty * 2
      early =
        audit.examine(history_of(logs.map(log => taken_at(log, just_after))), samples.uncertainty)
      doubts = early.warnings.filter(warning => {
        early.history.branches[warning.branch].name == branch.name
          and warning.concern is :unknown_start(_)
      })

      expect (seed, doubts) == (seed, [])
    }
  }
}
