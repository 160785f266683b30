import random
import ./answers { Lookup }
import ./cells { BadRow }
import ./cluster { Faults, Loss, Night }
import ./fates { Fate }
import ./rows { Sender }
import ./samples {
  acked_write, demote, history_of, mixed_header, number_header, promote, replicated, write,
}

fn each_faults() -> Faults {
  Faults {
    late_confirmations: each(false, true),
    unlogged_rewinds: each(false, true),
    loss: each(Loss.all),
    unsettled: each(false, true),
    old_writes: each(0, 6),
  }
}

// The seed is compared too, so that a failure shows it.
fn expect_no_wrong_fate(found: Audit, night: Night, seed: Int, must_know: Bool) {
  expect found.acknowledged.map(entry => entry.write.sender.reference).sorted()
    == night.acknowledged.map(sent => sent.reference).sorted()
  for entry in found.acknowledged + found.unacknowledged {
    truth: Fate = if night.kept.has(entry.write.sender.reference) { :surviving } else { :stranded }
    is_past_old_writes = entry.position.seq > night.old_writes
    if (must_know and is_past_old_writes) or entry.fate is not :undetermined(_) {
      expect (seed, entry.fate) == (seed, truth)
    }
  }

  expect (seed, found.needs_attention() or night.has_kept_all(night.on_named_branches))
    == (seed, true)
  expect (seed, warned_counts(found)) == (seed, expected_counts(found, night))
}

// By branch, how many writes a warning says may have lost their ack.
fn warned_counts(found: Audit) -> Map<Text, Int> {
  Map.of_pairs(found.warnings.filter_map(warning => {
    :acks_in_doubt(count) = warning.concern else return none
    ("{found.history.branches[warning.branch].name}", count)
  }))
}

fn expected_counts(found: Audit, night: Night) -> Map<Text, Int> {
  fates_by_reference =
    Map.of(found.unacknowledged, entry => (entry.write.sender.reference, entry.fate))
  var counts = Map<Text, Int>()
  for sent in night.in_doubt {
    if fates_by_reference[sent.reference] is not :surviving { counts.increment(sent.branch) }
  }

  counts
}

test "each write has one fate, which is never wrong, and is known if the logs are whole" {
  faults = each_faults()
  logs_are_whole =
    not (faults.late_confirmations or faults.unlogged_rewinds) and faults.loss is :nothing
  for seed in 0..2000 {
    night = cluster.run_night(seed, faults)
    logged = history_of(night.logs)
    survivor = logged.branches.find_where(branch => "{branch.name}" == night.survivor)
      else panic("the logs name the survivor")
    found = examine(logged, samples.uncertainty)
    expect (seed, found.survivors.has(survivor)) == (seed, true)
    expect_no_wrong_fate(found, night, seed, must_know: logs_are_whole and not faults.unsettled)

    told = examine(logged, samples.uncertainty, survivor)
    expect_no_wrong_fate(told, night, seed, must_know: logs_are_whole)
    if logs_are_whole {
      expect told.warnings.all(warning => warning.concern is :log_stops | :acks_in_doubt(_))
    }
  }
}

test "no fate is wrong if every clock steps back just before a promotion" {
  faults = Faults {
    late_confirmations: true,
    unlogged_rewinds: true,
    unsettled: each(false, true),
    joint_step: true,
  }

  first_seed = each(0..5) * 2000
  for seed in first_seed..first_seed + 2000 {
    night = cluster.run_night(seed, faults)
    found = examine(history_of(night.logs), samples.uncertainty)
    expect_no_wrong_fate(found, night, seed, must_know: false)
  }
}

// The fate of each acknowledged write, by its name in the report.
fn fates_in(lines: [Text]) -> Map<Text, Fate> {
  found = examine(history_of(lines), samples.uncertainty)
  Map.of(found.acknowledged, entry => (found.history.label(entry.position), entry.fate))
}

test "a server may have been restored to data from before the logs began" {
  // b/2 forks below a/1's start. b then comes back at 100, which may be a's number or its own.
  fates = fates_in([
    promote(0, "a", 1, 100) + demote(50, "a", 1),
    promote(10, "b", 2, 99) + acked_write(11, "b", 2, 100) + acked_write(12, "b", 2, 101),
    demote(20, "b", 2) + promote(60, "b", 3, 100),
  ])
  expect fates["b/2 #100"] == :undetermined(:unconfirmed)
  expect fates["b/2 #101"] == :stranded
}

test "a write that every server has dropped or never had isn't called surviving" {
  // Only c is left holding a/1, and as far as its log shows, it never got #2.
  logged = history_of([
    promote(0, "a", 1, 0) + acked_write(1, "a", 1, 1) + acked_write(3, "a", 1, 2),
    demote(4, "a", 1) + replicated(20, "a", "b", 2, 1),
    replicated(2, "b", "a", 1, 1) + promote(10, "b", 2, 1) + demote(30, "b", 2),
    replicated(2, "c", "a", 1, 1),
  ])
  found = examine(logged, samples.uncertainty, stated_survivor: 0)
  expect found.acknowledged.map(entry => entry.fate) == [:surviving, :undetermined(:not_held)]
  expect found.needs_attention()
}

test "a former leader may be restored from a standby that holds its own term" {
  restored = [
    promote(0, "a", 1, 0) + acked_write(1, "a", 1, 1) + acked_write(3, "a", 1, 2),
    replicated(2, "b", "a", 1, 1) + replicated(20, "a", "a", 1, 1),
  ].join("")
  expect fates_in([restored]).values() == [:surviving, :undetermined(:not_held)]
  expect fates_in([restored, promote(30, "a", 2, 1)]).values() == [:surviving, :stranded]
}

// Answers about a night, in which every lookup is true. Any write may have been resent.
fn true_answers(logged: History, night: Night, edit rng: random.Rng) -> Answers {
  var answers_file = Map<Position, Answer>()
  for position, made in logged.writes {
    lookup = Lookup { is_found: night.kept.has(made.sender.reference), line: answers_file.size + 2 }
    answers_file[position] = Answer {
      lookup: if rng.chance(0.2) { lookup } else { none },
      is_resent: rng.chance(if lookup.is_found { 0.02 } else { 0.7 }),
    }
  }

  answers_file
}

test "true answers are never refused, make no fate wrong, and hide no loss or duplicate" {
  faults = each_faults()
  for seed in 0..250 {
    var rng = random.new(seed)
    night = cluster.run_night(seed, faults)
    logged = history_of(night.logs)
    answers_file = true_answers(logged, night, edit rng)
    before = examine(logged, samples.uncertainty)
    after = examine(logged, samples.uncertainty, answers_file: answers_file)
    expect after.survivors == before.survivors and after.incidents == before.incidents
    expect after.acknowledged.map(entry => (entry.position, entry.logged_fate))
      == before.acknowledged.map(entry => (entry.position, entry.fate))

    var resent = List<Text>()
    for entry in after.acknowledged + after.unacknowledged {
      reference = entry.write.sender.reference
      truth: Fate = if night.kept.has(reference) { :surviving } else { :stranded }
      answer = answers_file[entry.position]
      if answer.lookup is not none or entry.fate is not :undetermined(_) {
        expect (seed, entry.fate) == (seed, truth)
      }

      if answer.is_resent { resent.push(reference) }
    }

    if not after.needs_attention() {
      is_stored = night.on_named_branches.all(sent => (night.kept + resent).has(sent.reference))
      expect (seed, is_stored, resent.any(it => night.kept.has(it))) == (seed, true, false)
    }
  }
}

// By the logs, a/1's #1 survives, #2 and #3 are undetermined, and #4 is stranded. b/2's #4
// survives. Only a/1 #1 has an ack, and a/1 logs no demotion.
fn examine_answered(answer_rows: Str) -> Audit {
  logged = history_of([
    promote(0, "a", 1, 0) + acked_write(1, "a", 1, 1) + write(1, "a", 1, 2) + write(1, "a", 1, 3),
    write(1, "a", 1, 4) + replicated(20, "a", "b", 2, 4),
    replicated(1, "b", "a", 1, 1) + promote(9, "b", 2, 3) + write(10, "b", 2, 4),
  ])
  answers_file = answers.parse(number_header + answer_rows, logged)
  examine(logged, samples.uncertainty, answers_file: answers_file)
}

test "an answer that contradicts the logs is refused, even if it may have seen a copy" {
  row = each("a,1,1,no,", "a,1,4,yes,", "a,1,4,yes,yes", "b,2,4,no,")
  expect examine_answered("a,1,3,,yes\n{row}\n") fails BadRow { line: 3, .. }
}

test "so is one that only contradicts them by inference" {
  // a/1 wrote its #2 too late for c/3, which rules out a/1 #1. No confirmation covers #2 itself.
  logged = history_of([
    promote(0, "a", 1, 0) + write(1, "a", 1, 1) + write(20, "a", 1, 2) + demote(21, "a", 1),
    promote(2, "b", 2, 0) + write(3, "b", 2, 1) + write(4, "b", 2, 2) + demote(5, "b", 2),
    replicated(3, "c", "b", 2, 1) + promote(9, "c", 3, 2) + write(30, "c", 3, 3),
  ])
  entries = examine(logged, samples.uncertainty).unacknowledged
  expect entries.filter(entry => entry.position.branch == 0).map(entry => entry.fate)
    == [:stranded, :undetermined(:unconfirmed)]
  answers_file = answers.parse("{number_header}a,1,2,yes,\n", logged)
  expect examine(logged, samples.uncertainty, answers_file: answers_file) fails BadRow {
    line: 2,
    ..,
  }
}

test "the warning about lost acks goes by settled fates, and leaves out what's stranded and resent" {
  (answer_rows, in_doubt, needs_attention) = each<(Str, Int?, Bool)>(
    ("", 3, true),
    ("a,1,3,yes,\n", 1, true),
    ("a,1,3,,yes\na,1,4,,yes\n", 2, true),
    ("a,1,2,yes,\na,1,3,no,yes\na,1,4,,yes\n", none, false),
    ("a,1,2,yes,\na,1,3,yes,yes\na,1,4,,yes\n", none, true),  // #3 may now be there twice.
  )
  found = examine_answered(answer_rows)
  expect found.warnings.size == warned_counts(found).size
  expect (warned_counts(found).get("a/1"), found.needs_attention()) == (in_doubt, needs_attention)
}

fn entries_after(logged: History, answer_rows: Str) -> List<Entry> {
  answers_file = answers.parse(mixed_header + answer_rows, logged)
  found = examine(logged, samples.uncertainty, answers_file: answers_file)
  found.acknowledged + found.unacknowledged
}

test "true replies about reused references make no fate wrong, and count as rows by number" {
  faults = each_faults()
  for seed in 0..25 {
    var rng = random.new(seed)
    night = cluster.run_night(seed, faults)
    var logged = history_of(night.logs), kept = Set<Position>()
    positions = logged.writes.keys()
    for position in positions {
      edit sender = logged.writes[position].sender
      if night.kept.has(sender.reference) { kept.add(position) }
      sender = Sender { department: "Lab", reference: "R{rng.below(positions.size)}" }
    }

    var replies = "", numbered = ""
    for reference, named in positions.group_by(it => logged.writes[it].sender.reference) {
      if rng.chance(0.5) { continue }
      is_there = named.any(it => kept.has(it))
      is_resent = rng.chance(0.3)
      cells = "{if is_there { "yes" } else { "no" }},{if is_resent { "yes" } else { "" }}\n"
      reply = ",,,Lab,{reference},{cells}"
      is_in_doubt = entries_after(logged, replies)
        .any(entry => named.has(entry.position) and entry.fate is not :surviving)
      if named.size > 1 and (is_in_doubt or is_resent or not is_there) {
        expect entries_after(logged, replies + reply) fails BadRow { .. }
        continue
      }

      replies += reply
      for position in named {
        name = logged.branches[position.branch].name
        numbered += "{name.server},{name.term},{position.seq},,,{cells}"
      }
    }

    settled = entries_after(logged, replies)
    expect (seed, settled) == (seed, entries_after(logged, numbered))
    for entry in settled.filter(it => it.fate is not :undetermined(_)) {
      expect (seed, entry.fate is :surviving) == (seed, kept.has(entry.position))
    }
  }
}
