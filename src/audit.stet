// Puts together all that the report says about a history.
import ./ancestry
import ./fates { Evidence, Fate }
import ./history { BranchId, History, Position, Write }
import ./periods { Incident }
import ./rows { Sender }
import ./survivor
import ./warnings { Warning }

pub type Uncertainty = Duration where it >= 0s, "can't be negative"

pub data Entry { position: Position, write: Write, fate: Fate }

pub data Audit {
  history: History,
  uncertainty: Uncertainty,
  survivors: List<BranchId>,  // There are several if the logs can't decide.
  is_survivor_stated: Bool,
  incidents: List<Incident>,
  warnings: List<Warning>,
  acknowledged: List<Entry>,
  unacknowledged: List<Entry>,
  surviving_references: Map<Sender, Position>,
}

pub fn examine(take logged: History, uncertainty: Uncertainty, stated: BranchId? = none) -> Audit {
  // Every acknowledged write has exactly one entry, and nothing else has one.
  claim every position: Position {
    result.acknowledged.count(entry => entry.position == position)
      == if (old logged).writes.get(position)?.is_acknowledged == true { 1 } else { 0 }
  }

  candidates = survivor.candidates(logged, uncertainty)
  survivors: List<BranchId> = if stated is some(id) { [id] } else { candidates }

  evidence = Evidence { ancestries: ancestry.ancestries(logged, uncertainty), survivors }
  acknowledged = entries(logged.writes, evidence, is_acknowledged: true)
  unacknowledged = entries(logged.writes, evidence, is_acknowledged: false)
  var surviving_references = Map<Sender, Position>()
  add_surviving_references(edit surviving_references, unacknowledged)
  add_surviving_references(edit surviving_references, acknowledged)
  Audit {
    uncertainty,
    survivors,
    is_survivor_stated: stated is not none,
    incidents: periods.incidents(logged.branches, uncertainty),
    warnings: warnings.find(logged, uncertainty, candidates, survivors),
    surviving_references,
    acknowledged,
    unacknowledged,
    history: logged,
  }
}

pub fn Audit.needs_attention(self) -> Bool {
  not @warnings.is_empty()
    or @survivors.size > 1
    or @acknowledged.any(entry => entry.fate is not :surviving)
}

// A write that isn't known to survive may have been sent again during the night, and a third copy
// could do harm. It keeps its own fate, since a department may use one reference for several
// writes.
pub fn Audit.possible_resend(self, entry: Entry) -> Position? {
  if entry.fate is :surviving { none } else { @surviving_references.get(entry.write.sender) }
}

fn add_surviving_references(edit references: Map<Sender, Position>, judged: [Entry]) {
  for entry in judged {
    if entry.fate is :surviving and not entry.write.sender.reference.is_empty() {
      references[entry.write.sender] = entry.position
    }
  }
}

fn entries(writes: Map<Position, Write>, evidence: Evidence, is_acknowledged: Bool) -> List<Entry> {
  claim every position: Position {
    result.count(entry => entry.position == position)
      == if writes.get(position)?.is_acknowledged == is_acknowledged { 1 } else { 0 }
  }

  positions = writes.keys().filter(position => writes[position].is_acknowledged == is_acknowledged)
  findings = fates.judge(evidence, positions)
  found = findings.map(finding => {
    Entry { position: finding.position, write: writes[finding.position], fate: finding.fate }
  })

  prove every position: Position {
    positions.count(other => other == position)
      == if writes.get(position)?.is_acknowledged == is_acknowledged { 1 } else { 0 }
  }

  spec judged = findings.map(finding => finding.position)
  prove every position: Position {
    judged.count(other => other == position) == positions.count(other => other == position)
  }

  found
}
