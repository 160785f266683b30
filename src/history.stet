// The branching history of the data, as the logs tell it.
import ./rows { BranchName, Sender, Seq }

// An index into History.branches.
pub type BranchId = Size

// A place in one branch's history. A sequence number means nothing without its branch.
pub data Position { branch: BranchId, seq: Seq }

// A server led from `start` until `last_seen`, and had stopped by `ended_by`. Those two are equal
// after a demotion, and apart after a crash. `ended_by` is none if it led when its log ended.
pub data Tenure { start: Moment, last_seen: Moment, ended_by: Moment? }
  where start <= last_seen <= (ended_by else last_seen)

// What a branch's own leader logged. Its data was at `base` when it was promoted, and its own
// writes are numbered above that. `held` is where its log had last put its data before then.
pub data Leader { base: Seq, held: Position?, tenure: Tenure }

pub data Branch {
  name: BranchName,
  leader: Leader?,  // This is none for a branch that only confirmations name.
  tip: Seq,         // The highest number that any log shows on it.
  last_confirmed: Moment? = none,
  was_demoted: Bool = false,
}

pub data Write { time: Moment, sender: Sender, is_acknowledged: Bool = false }

pub data Confirmation { position: Position, time: Moment }

pub data Server { last_time: Moment, holds: Position? = none }

// How far a row's time is before the latest earlier row of its server.
pub type StepBack = Duration where it >= 0s

pub data History {
  branches: List<Branch> = [],
  writes: Map<Position, Write> = Map(),
  confirmations: List<Confirmation> = [],
  servers: Map<Text, Server> = Map(),
  largest_step: StepBack = 0s,
}

// Whether only confirmations name this branch, and its server's log isn't given or may stop before
// its promotion. A log that goes on past those confirmations has only lost its start.
pub fn History.is_cut_off(self, branch: Branch, uncertainty: Duration) -> Bool {
  if branch.leader is not none { return false }
  server = @servers.get(branch.name.server) else return true
  server.last_time - branch.last_sign_of_life() <= uncertainty
}

pub fn History.may_still_be_led(self, branch: Branch, uncertainty: Duration) -> Bool {
  branch.is_open() or @is_cut_off(branch, uncertainty)
}

// Whether its server still led it when that server's log ended.
pub fn Branch.is_open(self) -> Bool { @leader is some(leader) and leader.tenure.ended_by is none }

pub fn Branch.last_sign_of_life(self) -> Moment {
  if @leader is some(leader) { return leader.tenure.last_seen }
  @last_confirmed else panic("a branch comes from a promotion or a confirmation")
}

// Whether this branch began low enough to write the number at which the leader was promoted, and no
// row shows that it was too late. The same number at a later time is another write.
pub fn History.was_in_time(self, id: BranchId, promoted: Leader, uncertainty: Duration) -> Bool {
  writer = @branches[id].leader else return true
  writer.base < promoted.base
    and writer.tenure.start - promoted.tenure.start <= uncertainty
    and (@writes.get(Position { branch: id, seq: promoted.base }) is not some(write)
      or write.time - promoted.tenure.start <= uncertainty)
}

// The number at which a branch was promoted, if its data grew to that and no log shows who had
// written it by then.
pub fn History.unknown_start(self, branch: Branch, uncertainty: Duration) -> Seq? {
  leader = try branch.leader
  if leader.base <= try (leader.held?.seq else highest_base_before(leader, @branches)) {
    return none
  }

  for id, other in @branches {
    if other.tip >= leader.base and @was_in_time(id, leader, uncertainty) { return none }
  }

  leader.base
}

// What a server whose log begins with its promotion may have held without anyone logging the
// writes.
fn highest_base_before(leader: Leader, branches: [Branch]) -> Seq? {
  branches
    .filter_map(branch => branch.leader)
    .filter(other => other.tenure.start < leader.tenure.start)
    .map(other => other.base)
    .max()
}

pub fn Branch.parent(self) -> BranchId? {
  leader = try @leader
  leader.held?.branch
}

// How the report names a write, as in "db-a/7 #103".
pub fn History.label(self, position: Position) -> Text {
  "{@branches[position.branch].name} #{position.seq}"
}
