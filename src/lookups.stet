// Works out what follows from the lookups, and refuses those that can't be believed. The database
// holds one write at each number, and holds a branch's writes from its first on, so one lookup can
// settle many.
import ./answers { Answers, Lookup, contradiction }
import ./cells { BadRow }
import ./fates { Fate, Finding }
import ./history { BranchId, Position, Write }
import ./rows { Sender, Seq }

// For each write that's settled, whether it's in the database, and the line from which that
// follows.
pub type Conclusions = Map<Position, Lookup>

// A write, and the lookup that settles it.
data Settled { position: Position, lookup: Lookup }

spec fn was_answered(answers: Answers, position: Position, is_found: Bool) -> Bool {
  answers.get(position) is some(answer)
    and answer.lookup is some(lookup)
    and lookup.is_found == is_found
}

spec fn has_shared_reference(writes: Map<Position, Write>, sender: Sender) -> Bool {
  sender.reference != "" and any one, first in writes {
    first.sender == sender
      and any other, second in writes { other != one and second.sender == sender }
  }
}

// Whether the lookup that found this write can't have seen a copy.
spec fn is_surely_found(
  writes: Map<Position, Write>,
  answers: Answers,
  position: Position,
) -> Bool {
  was_answered(answers, position, true)
    and answers.get(position)?.is_resent == false
    and writes.get(position) is some(write)
    and not has_shared_reference(writes, write.sender)
}

// Whether this write, or a later one of its branch, was surely found.
spec fn is_vouched_for(writes: Map<Position, Write>, answers: Answers, position: Position) -> Bool {
  any later: Position {
    later.branch == position.branch
      and position.seq <= later.seq
      and is_surely_found(writes, answers, later)
  }
}

spec fn counts_as_no(writes: Map<Position, Write>, answers: Answers, position: Position) -> Bool {
  was_answered(answers, position, false) or any rival, _ in writes {
    rival.seq == position.seq and rival != position and is_vouched_for(writes, answers, rival)
  }
}

// The rule for a write that the lookups make surviving. It shares no helper with the code.
pub spec fn is_kept(writes: Map<Position, Write>, answers: Answers, position: Position) -> Bool {
  was_answered(answers, position, true) or is_vouched_for(writes, answers, position)
}

// The rule for a write that they strand. It shares no helper with the code either.
pub spec fn is_lost(writes: Map<Position, Write>, answers: Answers, position: Position) -> Bool {
  any earlier, _ in writes {
    earlier.branch == position.branch
      and earlier.seq <= position.seq
      and counts_as_no(writes, answers, earlier)
  }
}

// Whether a database could hold just these of the logged writes, and every lookup is true of it.
pub spec fn are_true_of(
  writes: Map<Position, Write>,
  answers: Answers,
  stored: Set<Position>,
) -> Bool {
  (every position, _ in writes {
    every other, _ in writes {
      if stored.has(position) and other.branch == position.branch and other.seq < position.seq {
        stored.has(other)
      }
    }
  })
    and (every one in stored {
      every other in stored { one.seq != other.seq or one == other }
    })
    and every position, answer in answers {
      if answer.lookup is some(lookup) { lookup.is_found == stored.has(position) }
    }
}

// If the answers are true, those rules call no lost write kept and no kept one lost.
pub proof fn true_answers_never_mislead(
  writes: Map<Position, Write>,
  answers: Answers,
  stored: Set<Position>,
  position: Position,
) {
  require are_true_of(writes, answers, stored), writes.has(position)
  claim if is_kept(writes, answers, position) { stored.has(position) }
  claim if is_lost(writes, answers, position) { not stored.has(position) }
}

pub spec fn are_concluded(
  writes: Map<Position, Write>,
  answers: Answers,
  conclusions: Conclusions,
) -> Bool {
  every position, _ in writes {
    (conclusions.get(position)?.is_found == true) == is_kept(writes, answers, position)
      and (conclusions.get(position)?.is_found == false) == is_lost(writes, answers, position)
  }
}

pub fn conclude(writes: Map<Position, Write>, answers: Answers) -> Conclusions {
  claim fails == any position, _ in writes {
    is_kept(writes, answers, position) and is_lost(writes, answers, position)
  }

  claim if succeeds { are_concluded(writes, answers, result) }

  if answers.is_empty() { return Map() }  // This spares a search of every write's reference.
  last_found = last_found_by_branch(writes, answers)
  first_missing = first_missing_by_branch(writes, answers, holders_by_number(writes, last_found))
  var conclusions = Map<Position, Lookup>()
  for position, _ in writes {
    invariant every done, _ in writes {
      if _rest.has(done) {
        not conclusions.has(done)
      } else {
        (conclusions.get(done)?.is_found == true) == is_kept(writes, answers, done)
          and (conclusions.get(done)?.is_found == false) == is_lost(writes, answers, done)
      }
    }

    yes = lookup_of(answers, position, is_found: true) else found_by_later(last_found, position)
    no = missing_by_earlier(first_missing, position)
    if yes is some(one) and no is some(other) { fail contradiction(one, other) }
    if (yes else no) is some(lookup) { conclusions[position] = lookup }
  }

  conclusions
}

// A write's fate by the logs and the lookups together.
pub fn settle(logged_fate: Fate, conclusion: Lookup?) -> Fate {
  lookup = conclusion else return logged_fate
  if lookup.is_found { :surviving } else { :stranded }
}

// A lookup may only change a fate that the logs left undetermined.
pub fn refuse_contradictions(findings: [Finding], conclusions: Conclusions) {
  claim fails == any finding in findings {
    finding.fate is not :undetermined(_)
      and conclusions.get(finding.position) is some(lookup)
      and lookup.is_found != (finding.fate is :surviving)
  }

  for finding in findings {
    lookup = conclusions.get(finding.position) else continue
    if finding.fate is not :undetermined(_) and settle(finding.fate, lookup) != finding.fate {
      problem = "this answer, or what follows from it, contradicts the logs"
      fail BadRow { line: lookup.line, problem }
    }
  }
}

// Believing a `yes` of every write with a shared reference could call a lost one surviving.
pub fn refuse_ambiguous_lookups(findings: [Finding], answers: Answers, conclusions: Conclusions) {
  claim fails == any finding in findings {
    answers.get(finding.position)?.shared_yes is not none
      and settle(finding.fate, conclusions.get(finding.position)) is not :surviving
  }

  for finding in findings {
    yes = answers.get(finding.position)?.shared_yes else continue
    conclusion = conclusions.get(finding.position)
    harm = match (settle(finding.fate, conclusion), conclusion) {
      (:surviving, _) => continue
      (:stranded, some(no)) => "contradicts the answer on line {no.line}"
      (:stranded, none) => "contradicts the logs"
      (:undetermined(_), _) => "could hide a lost one"
    }

    problem = "several writes have this department and reference, and a yes for them all {harm}"
    advice = "in place of this row, name the one that was found by its server, term and seq"
    fail BadRow { line: yes.line, problem: "{problem}; {advice}" }
  }
}

// The nonempty references that a department has given to several logged writes. A search for one of
// those may find another write than the one that was meant.
pub fn shared_senders(writes: Map<Position, Write>) -> Set<Sender> {
  claim every sender: Sender { result.has(sender) == has_shared_reference(writes, sender) }

  var seen = Set<Sender>(), shared = Set<Sender>()
  for _, write in writes {
    invariant every sender: Sender {
      seen.has(sender)
        == (sender.reference != ""
          and any one, first in writes { not _rest.has(one) and first.sender == sender })
    }

    invariant every sender: Sender {
      shared.has(sender)
        == (sender.reference != "" and any one, first in writes {
          not _rest.has(one) and first.sender == sender and any other, second in writes {
            not _rest.has(other) and other != one and second.sender == sender
          }
        })
    }

    if not write.sender.reference.is_empty() and not seen.add(write.sender) {
      _ = shared.add(write.sender)
    }
  }

  shared
}

fn lookup_of(answers: Answers, position: Position, is_found: Bool) -> Lookup? {
  lookup = try answers.get(position)?.lookup
  if lookup.is_found == is_found { lookup } else { none }
}

// The last write of each branch that was found, where the lookup can't have seen a copy.
fn last_found_by_branch(writes: Map<Position, Write>, answers: Answers) -> Map<BranchId, Settled> {
  claim every branch, last in result {
    last.position.branch == branch
      and last.lookup.is_found
      and is_surely_found(writes, answers, last.position)
  }

  claim every position: Position {
    if is_surely_found(writes, answers, position) {
      result.get(position.branch) is some(last) and position.seq <= last.position.seq
    }
  }

  shared = shared_senders(writes)
  var last_found = Map<BranchId, Settled>()
  for position, answer in answers {
    invariant every branch, last in last_found {
      last.position.branch == branch
        and last.lookup.is_found
        and is_surely_found(writes, answers, last.position)
    }

    invariant every done: Position {
      if not _rest.has(done) and is_surely_found(writes, answers, done) {
        last_found.get(done.branch) is some(last) and done.seq <= last.position.seq
      }
    }

    lookup = lookup_of(answers, position, is_found: true) else continue
    may_be_copy = answer.is_resent or shared.has(writes[position].sender)
    if not may_be_copy and found_by_later(last_found, position) is none {
      last_found[position.branch] = Settled { position, lookup }
    }
  }

  last_found
}

// The lookup that found this write or a later one of its branch.
fn found_by_later(last_found: Map<BranchId, Settled>, position: Position) -> Lookup? {
  last = try last_found.get(position.branch)
  if position.seq <= last.position.seq { last.lookup } else { none }
}

spec fn reaches(last_found: Map<BranchId, Settled>, position: Position) -> Bool {
  last_found.get(position.branch) is some(last) and position.seq <= last.position.seq
}

spec fn is_ruled_out(answers: Answers, holders: Map<Seq, Settled>, position: Position) -> Bool {
  was_answered(answers, position, false)
    or (holders.get(position.seq) is some(holder) and holder.position != position)
}

// The write that the database holds at each number, where `last_found` shows that.
fn holders_by_number(
  writes: Map<Position, Write>,
  last_found: Map<BranchId, Settled>,
) -> Map<Seq, Settled> {
  claim if fails {
    any one, _ in writes {
      reaches(last_found, one) and any other, _ in writes {
        other != one and other.seq == one.seq and reaches(last_found, other)
      }
    }
  }

  claim if succeeds {
    (every seq, holder in result {
      holder.position.seq == seq
        and writes.has(holder.position)
        and reaches(last_found, holder.position)
    })
      and every position, _ in writes {
        if reaches(last_found, position) { result.get(position.seq)?.position == position }
      }
  }

  var holders = Map<Seq, Settled>()
  for position, _ in writes {
    invariant every seq, holder in holders {
      holder.position.seq == seq
        and writes.has(holder.position)
        and not _rest.has(holder.position)
        and reaches(last_found, holder.position)
    }

    invariant every done, _ in writes {
      if not _rest.has(done) and reaches(last_found, done) {
        holders.get(done.seq)?.position == done
      }
    }

    lookup = found_by_later(last_found, position) else continue
    if holders.get(position.seq) is some(rival) { fail contradiction(rival.lookup, lookup) }
    holders[position.seq] = Settled { position, lookup }
  }

  holders
}

// The first write of each branch that wasn't found, or whose number another branch's write holds.
fn first_missing_by_branch(
  writes: Map<Position, Write>,
  answers: Answers,
  holders: Map<Seq, Settled>,
) -> Map<BranchId, Settled> {
  claim every branch, first in result {
    first.position.branch == branch
      and not first.lookup.is_found
      and writes.has(first.position)
      and is_ruled_out(answers, holders, first.position)
  }

  claim every position, _ in writes {
    if is_ruled_out(answers, holders, position) {
      result.get(position.branch) is some(first) and first.position.seq <= position.seq
    }
  }

  var first_missing = Map<BranchId, Settled>()
  for position, _ in writes {
    invariant every branch, first in first_missing {
      first.position.branch == branch
        and not first.lookup.is_found
        and writes.has(first.position)
        and is_ruled_out(answers, holders, first.position)
    }

    invariant every done, _ in writes {
      if not _rest.has(done) and is_ruled_out(answers, holders, done) {
        first_missing.get(done.branch) is some(first) and first.position.seq <= done.seq
      }
    }

    lookup =
      lookup_of(answers, position, is_found: false) else displaced(holders, position) else continue
    if missing_by_earlier(first_missing, position) is none {
      first_missing[position.branch] = Settled { position, lookup }
    }
  }

  first_missing
}

// A `yes` for another branch's write at this number counts as a `no` for this one.
fn displaced(holders: Map<Seq, Settled>, position: Position) -> Lookup? {
  holder = try holders.get(position.seq)
  if holder.position == position { none } else { Lookup { ..holder.lookup, is_found: false } }
}

// The lookup that rules out this write or an earlier one of its branch.
fn missing_by_earlier(first_missing: Map<BranchId, Settled>, position: Position) -> Lookup? {
  first = try first_missing.get(position.branch)
  if first.position.seq <= position.seq { first.lookup } else { none }
}
