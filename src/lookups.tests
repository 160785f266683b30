import random
import ./answers { Answer }
import ./samples

// A logged write, and what was answered about it. Its line is its index in the list.
data Asked { position: Position, sender: Sender, found: Bool?, is_resent: Bool }

// Three branches that overlap and skip numbers, with few enough references that some are shared.
fn draw(seed: Int) -> List<Asked> {
  var rng = random.new(seed), drawn = List<Asked>()
  for branch in 0..3 {
    first = Seq(rng.between(1, 4))
    for seq in first..first + rng.below(6) {
      if rng.chance(0.15) { continue }
      drawn.push(Asked {
        position: Position { branch, seq },
        sender: Sender {
          department: if rng.chance(0.5) { "Lab" } else { "Pharmacy" },
          reference: if rng.chance(0.2) { "" } else { "R{rng.below(6)}" },
        },
        found: if rng.chance(0.3) { rng.chance(0.6) } else { none },
        is_resent: rng.chance(0.2),
      })
    }
  }

  rng.shuffle(edit drawn)
  drawn
}

// Whether the lookup of `asked` says that `write` is in the database, by the rules under "The
// morning's follow-up" in README.md. It shares no helper with the code.
fn model(all: [Asked], asked: Asked, write: Position) -> Bool? {
  at = asked.position
  if not try asked.found {
    return if write.branch == at.branch and write.seq >= at.seq { false } else { none }
  }

  is_shared = asked.sender.reference != "" and all.count(it => it.sender == asked.sender) > 1
  if asked.is_resent or is_shared {
    return if write == at { true } else { none }
  }

  if write.branch == at.branch {
    return if write.seq <= at.seq { true } else { none }
  }

  positions = all.map(it => it.position)
  follows_a_no = positions.any(kept => {
    kept.branch == at.branch
      and kept.seq <= min(at.seq, write.seq)
      and positions.has(Position { branch: write.branch, seq: kept.seq })
  })

  if follows_a_no { false } else { none }
}

fn disagree(all: [Asked], one: Asked, other: Asked) -> Bool {
  all.any(write => {
    model(all, one, write.position) is some(said) and model(all, other, write.position) == not said
  })
}

fn conclude_from(all: [Asked]) -> Conclusions {
  var writes = Map<Position, Write>(), answers = Map<Position, Answer>()
  for line, asked in all {
    writes[asked.position] = Write { time: samples.at(0), sender: asked.sender }
    lookup = asked.found.map(is_found => Lookup { is_found, line })
    answers[asked.position] = Answer { lookup, is_resent: asked.is_resent }
  }

  conclude(writes, answers)
}

test "lookups settle just what the rules say, and a contradiction names two lines that disagree" {
  var refused = 0
  for seed in 0..5000 {
    all = draw(seed)
    conclusions = conclude_from(all) catch e {
      other_line = e.problem.words().last()?.to_int() else panic("it ends with the other line")
      expect (seed, disagree(all, all[e.line], all[other_line])) == (seed, true)
      refused += 1
      continue
    }

    for write in all {
      concluded = conclusions.get(write.position)
      said = all.filter_map(asked => model(all, asked, write.position))
      expect (seed, Set.of(said).keys()) == (seed, [concluded].filter_map(it => it?.is_found))
      if concluded is some(lookup) {
        expect (seed, model(all, all[lookup.line], write.position)) == (seed, lookup.is_found)
      }
    }
  }

  expect 1000 < refused < 4000  // Both outcomes were tried often.
}
