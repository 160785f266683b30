// Works out what follows from the lookups. The database holds one write at each number, and holds
// a branch's writes from its first on, so one lookup can settle many.
import ./answers { Answers, Lookup }
import ./history { BranchId, Position, Write }
import ./rows { Sender, Seq }

// For each write that's settled, whether it's in the database, and the line from which that
// follows.
pub type Conclusions = Map<Position, Lookup>

// A write, and the lookup that settles it.
data Settled { position: Position, lookup: Lookup }

pub fn conclude(writes: Map<Position, Write>, given: Answers) -> Conclusions {
  if given.is_empty() { return Map() }  // This spares a search of every write's reference.
  last_found = last_found_by_branch(writes, given)
  first_missing = first_missing_by_branch(writes, given, holders_by_number(writes, last_found))
  var conclusions = Map<Position, Lookup>()
  for position, _ in writes {
    yes = lookup_of(given, position, is_found: true) else found_by_later(last_found, position)
    no = missing_by_earlier(first_missing, position)
    if yes is some(one) and no is some(other) { fail answers.contradiction(one, other) }
    if (yes else no) is some(lookup) { conclusions[position] = lookup }
  }

  conclusions
}

// The nonempty references that a department has given to several logged writes. A search for one of
// those may find another write than the one that was meant.
pub fn shared_senders(writes: Map<Position, Write>) -> Set<Sender> {
  var seen = Set<Sender>(), shared = Set<Sender>()
  for _, write in writes {
    if not write.sender.reference.is_empty() and not seen.add(write.sender) {
      _ = shared.add(write.sender)
    }
  }

  shared
}

fn lookup_of(given: Answers, position: Position, is_found: Bool) -> Lookup? {
  lookup = try given.get(position)?.lookup
  if lookup.is_found == is_found { lookup } else { none }
}

// The last write of each branch that was found, where the lookup can't have seen a copy.
fn last_found_by_branch(writes: Map<Position, Write>, given: Answers) -> Map<BranchId, Settled> {
  shared = shared_senders(writes)
  var last_found = Map<BranchId, Settled>()
  for position, answer in given {
    lookup = lookup_of(given, position, is_found: true) else continue
    may_be_copy = answer.is_resent or shared.has(writes[position].sender)
    if not may_be_copy and found_by_later(last_found, position) is none {
      last_found[position.branch] = Settled { position, lookup }
    }
  }

  last_found
}

// The lookup that found this write or a later one of its branch.
fn found_by_later(last_found: Map<BranchId, Settled>, position: Position) -> Lookup? {
  last = try last_found.get(position.branch)
  if position.seq <= last.position.seq { last.lookup } else { none }
}

// The write that the database holds at each number, where `last_found` shows that.
fn holders_by_number(
  writes: Map<Position, Write>,
  last_found: Map<BranchId, Settled>,
) -> Map<Seq, Settled> {
  var holders = Map<Seq, Settled>()
  for position, _ in writes {
    lookup = found_by_later(last_found, position) else continue
    if holders.get(position.seq) is some(rival) { fail answers.contradiction(rival.lookup, lookup) }
    holders[position.seq] = Settled { position, lookup }
  }

  holders
}

// The first write of each branch that wasn't found, or whose number another branch's write holds.
fn first_missing_by_branch(
  writes: Map<Position, Write>,
  given: Answers,
  holders: Map<Seq, Settled>,
) -> Map<BranchId, Settled> {
  var first_missing = Map<BranchId, Settled>()
  for position, _ in writes {
    lookup =
      lookup_of(given, position, is_found: false) else displaced(holders, position) else continue
    if missing_by_earlier(first_missing, position) is none {
      first_missing[position.branch] = Settled { position, lookup }
    }
  }

  first_missing
}

// A `yes` for another branch's write at this number counts as a `no` for this one.
fn displaced(holders: Map<Seq, Settled>, position: Position) -> Lookup? {
  holder = try holders.get(position.seq)
  if holder.position == position { none } else { Lookup { ..holder.lookup, is_found: false } }
}

// The lookup that rules out this write or an earlier one of its branch.
fn missing_by_earlier(first_missing: Map<BranchId, Settled>, position: Position) -> Lookup? {
  first = try first_missing.get(position.branch)
  if first.position.seq <= position.seq { first.lookup } else { none }
}
