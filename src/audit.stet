// Puts together all that the report says about a history.
import ./ancestry
import ./fates { Evidence, Fate }
import ./history { BranchId, History, Position, Write }
import ./periods { Incident }
import ./survivor
import ./warnings { Warning }

pub type Uncertainty = Duration where it >= 0s, "can't be negative"

pub data Entry { position: Position, write: Write, fate: Fate }

pub data Audit {
  history: History,
  uncertainty: Uncertainty,
  survivors: List<BranchId>,  // There are several if the logs can't decide.
  is_survivor_stated: Bool,
  incidents: List<Incident>,
  warnings: List<Warning>,
  acknowledged: List<Entry>,
  unacknowledged: List<Entry>,
}

pub fn examine(take logged: History, uncertainty: Uncertainty, stated: BranchId? = none) -> Audit {
  // Every acknowledged write has exactly one entry, and nothing else has one.
  claim every position: Position {
    result.acknowledged.count(entry => entry.position == position)
      == if (old logged).writes.get(position)?.is_acknowledged == true { 1 } else { 0 }
  }

  candidates = survivor.candidates(logged, uncertainty)
  survivors: List<BranchId> = if stated is some(id) { [id] } else { candidates }

  evidence = Evidence { ancestries: ancestry.ancestries(logged, uncertainty), survivors }
  Audit {
    uncertainty,
    survivors,
    is_survivor_stated: stated is not none,
    incidents: periods.incidents(logged.branches, uncertainty),
    warnings: warnings.find(logged, uncertainty, candidates, survivors),
    acknowledged: entries(logged.writes, evidence, is_acknowledged: true),
    unacknowledged: entries(logged.writes, evidence, is_acknowledged: false),
    history: logged,
  }
}

pub fn Audit.needs_attention(self) -> Bool {
  not @warnings.is_empty()
    or @survivors.size > 1
    or @acknowledged.any(entry => entry.fate is not :surviving)
}

fn entries(writes: Map<Position, Write>, evidence: Evidence, is_acknowledged: Bool) -> List<Entry> {
  claim every position: Position {
    result.count(entry => entry.position == position)
      == if writes.get(position)?.is_acknowledged == is_acknowledged { 1 } else { 0 }
  }

  positions = writes.keys().filter(position => writes[position].is_acknowledged == is_acknowledged)
  findings = fates.judge(evidence, positions)
  found = findings.map(finding => {
    Entry { position: finding.position, write: writes[finding.position], fate: finding.fate }
  })

  prove every position: Position {
    positions.count(other => other == position)
      == if writes.get(position)?.is_acknowledged == is_acknowledged { 1 } else { 0 }
  }

  spec judged = findings.map(finding => finding.position)
  prove every position: Position {
    judged.count(other => other == position) == positions.count(other => other == position)
  }

  prove found.map(entry => entry.position) == judged
  prove every position: Position {
    found.count(entry => entry.position == position) == judged.count(other => other == position)
  }

  found
}
