import ./cluster { Faults }
import ./samples { history_of }

test "each write has one fate, which is never wrong, and is known if the logs are whole" {
  faults = Faults {
    late_confirmations: each(false, true),
    unlogged_rewinds: each(false, true),
    lost_log: each(false, true),
  }

  logs_are_whole = not (faults.late_confirmations or faults.unlogged_rewinds or faults.lost_log)
  for seed in 0..2000 {
    night = cluster.run_night(seed, faults)
    listed = examine(history_of(night.logs), samples.uncertainty).acknowledged
    expect listed.map(entry => entry.write.sender.reference).sorted() == night.acknowledged.sorted()
    for entry in listed {
      truth: Fate = if night.kept.has(entry.write.sender.reference) {
        :surviving
      } else {
        :stranded
      }

      if logs_are_whole or entry.fate is not :undetermined(_) {
        expect (seed, entry.fate) == (seed, truth)
      }
    }
  }
}
