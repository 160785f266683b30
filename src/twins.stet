// Decides which writes are marked "check first". A write's twins are the other logged writes with
// its department and nonempty reference. One may be a retry of another, and a further copy could do
// harm. But a department may also use one reference for several writes, so each keeps its own fate.
import ./entries { Entry }
import ./history { Position }
import ./rows { Sender }

// A reason to check before resending a write. "In doubt" means stranded or undetermined.
pub type Caution =
  | twin_survives(Position)  // It may have been sent again during the night.
  | several_in_doubt(Int)    // The department may be told to resend this many, counting this one.
  | twin_has_no_ack          // That one is in doubt too, and may be in the database or be resent.

// What became of the writes that have one department and reference.
data Outcomes {
  surviving: Position? = none,
  acknowledged_in_doubt: Int = 0,
  has_unacknowledged_in_doubt: Bool = false,
}

// This only has the references of writes that are in doubt, since no other write gets a caution.
pub type Twins { by_sender: Map<Sender, Outcomes> }

pub fn Twins.new(acknowledged: [Entry], unacknowledged: [Entry]) -> Twins {
  var twins = Twins { by_sender: Map() }
  twins.add_in_doubt(acknowledged)
  twins.add_in_doubt(unacknowledged)

  // If several survive, the last one is named, so one with an ack is preferred.
  twins.add_surviving(unacknowledged)
  twins.add_surviving(acknowledged)
  twins
}

// These come in the order in which they're printed.
pub fn Twins.cautions(self, entry: Entry) -> List<Caution> {
  if entry.fate is :surviving { return [] }
  outcomes = @by_sender.get(entry.write.sender) else return []
  var found = List<Caution>()
  if outcomes.surviving is some(position) { found.push(:twin_survives(position)) }

  // Nobody is told to resend a write with no ack, so the rest don't apply to one.
  if not entry.write.is_acknowledged { return found }
  count = outcomes.acknowledged_in_doubt
  if count > 1 { found.push(:several_in_doubt(count)) }
  if outcomes.has_unacknowledged_in_doubt { found.push(:twin_has_no_ack) }
  found
}

fn Twins.add_in_doubt(edit self, judged: [Entry]) {
  for entry in judged {
    if entry.fate is :surviving or entry.write.sender.reference.is_empty() { continue }
    edit outcomes = @by_sender.get_or_insert(entry.write.sender, Outcomes {})
    if entry.write.is_acknowledged {
      outcomes.acknowledged_in_doubt += 1
    } else {
      outcomes.has_unacknowledged_in_doubt = true
    }
  }
}

fn Twins.add_surviving(edit self, judged: [Entry]) {
  for entry in judged {
    if entry.fate is not :surviving { continue }
    edit outcomes = @by_sender.get(entry.write.sender) else continue
    outcomes.surviving = entry.position
  }
}
