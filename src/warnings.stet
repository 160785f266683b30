// Finds signs that the logs are incomplete, or disagree with what the user stated. A write that no
// log shows can't be listed, so without these a report could look cleaner than the night was.
import ./fates { Finding }
import ./history { Branch, BranchId, History }
import ./rows { Seq }
import ./survivor

pub type Concern =
  | no_promotion  // Only confirmations name the branch.
  | missing_writes(count: Int, first: Seq)
  | unknown_start(Seq)         // It was promoted at a number that nobody had logged writing.
  | log_stops                  // Its leader may have gone on writing.
  | confirmed_early(Duration)  // A write was confirmed this long before it was made.
  | unlikely_survivor
  | nobody_leads        // A standby that's behind may be promoted next.
  | acks_in_doubt(Int)  // It logged no demotion, and this many writes with no ack may be lost.

pub data Warning { branch: BranchId, concern: Concern }

// `candidates` are the survivors by the logs alone, and `survivors` the ones that the audit uses.
pub fn find(
  logged: History,
  uncertainty: Duration,
  candidates: [BranchId],
  survivors: [BranchId],
  is_survivor_stated: Bool,
  unacknowledged: [Finding],
) -> List<Warning> {
  spec is_leaderless = not is_survivor_stated and every branch in logged.branches {
    not survivor.may_be_in_charge(logged, uncertainty, branch)
  }

  claim every id, _ in logged.branches {
    result.has(Warning { branch: id, concern: :nobody_leads })
      == (is_leaderless and survivors.has(id))
  }

  claim every finding in unacknowledged {
    if finding.fate is not :surviving
        and logged.branches.get(finding.position.branch)?.was_demoted == false {
      result.size > 0
    }
  }

  numbers = written_numbers(logged)
  leads = confirmation_leads(logged)
  losses = possible_losses(logged, unacknowledged)
  has_leader = is_survivor_stated
    or logged.branches.any(branch => logged.may_still_be_led(branch, uncertainty))
  var found = List<Warning>()
  for id, branch in logged.branches {
    invariant every other: BranchId {
      found.has(Warning { branch: other, concern: :nobody_leads })
        == (other < id and is_leaderless and survivors.has(other))
    }

    invariant every other in 0..id {
      found.size > 0 or logged.branches[other].was_demoted or losses[other] <= 0
    }

    var concerns = List<Concern>()
    if branch.leader is none { concerns.push(:no_promotion) }
    if missing_writes(branch, numbers[id]) is some(concern) { concerns.push(concern) }
    if logged.unknown_start(branch, uncertainty) is some(seq) { concerns.push(:unknown_start(seq)) }
    if branch.is_open() and not survivors.has(id) { concerns.push(:log_stops) }
    if leads[id] > uncertainty { concerns.push(:confirmed_early(leads[id])) }
    if survivors.has(id) and not candidates.has(id) { concerns.push(:unlikely_survivor) }
    if survivors.has(id) and not has_leader { concerns.push(:nobody_leads) }
    if not branch.was_demoted and losses[id] > 0 { concerns.push(:acks_in_doubt(losses[id])) }
    found += concerns.map(concern => Warning { branch: id, concern })
  }

  found
}

// For each branch, the numbers of its writes, which are logged in rising order.
fn written_numbers(logged: History) -> List<List<Seq>> {
  var numbers = logged.branches.map(_ => List<Seq>())
  for position, _ in logged.writes { numbers[position.branch].push(position.seq) }
  numbers
}

fn missing_writes(branch: Branch, numbers: [Seq]) -> Concern? {
  base = (try branch.leader).base
  count = branch.tip - base - numbers.size
  if count == 0 { return none }
  var whole_through = base
  for seq in numbers {
    if seq - whole_through > 1 { break }
    whole_through = seq
  }

  :missing_writes(count, whole_through + 1)
}

// For each branch, the most by which a confirmation's time comes before that of what it confirms.
fn confirmation_leads(logged: History) -> List<Duration> {
  var leads = logged.branches.map(_ => 0s)
  for confirmation in logged.confirmations {
    id = confirmation.position.branch
    promoted = logged.branches[id].leader?.tenure.start
    if (logged.writes.get(confirmation.position)?.time else promoted) is some(made) {
      leads[id] = max(leads[id], made - confirmation.time)
    }
  }

  leads
}

// For each branch, how many of these writes are stranded or undetermined.
fn possible_losses(logged: History, findings: [Finding]) -> List<Size> {
  claim result.size == logged.branches.size
  claim every finding in findings {
    finding.fate is :surviving or (result.get(finding.position.branch) is some(count) and count > 0)
  }

  var counts = List.filled(logged.branches.size, Size(0))
  for finding in findings {
    if finding.fate is not :surviving { counts[finding.position.branch] += 1 }
  }

  counts
}
