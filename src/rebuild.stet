// Replays each server's rows in the order that it logged them. Rows of different servers may come
// in any order, since no clock is trusted to say which branch came from which.
import ./cells { BadRow }
import ./history {
  Branch, BranchId, Confirmation, History, Leader, Position, Server, Tenure, Write,
}
import ./rows { BranchName, Row, Sender, Seq }

pub type Rebuilder {
  stated_uncertainty: Duration,  // No step back may be larger than this.
  history: History,
  ids: Map<BranchName, BranchId>,
  used: Set<BranchId>,  // The terms that their own server has named so far.
}

pub type BadHistory = no_rows | own_ancestor(BranchName)

pub fn Rebuilder.new(stated_uncertainty: Duration) -> Rebuilder {
  Rebuilder { stated_uncertainty, history: History {}, ids: Map(), used: Set() }
}

pub fn Rebuilder.add_log(edit self, text: Str) { rows.each_row(text, row => @add_row(row)) }

pub fn Rebuilder.finish(take self) -> History {
  if @history.servers.is_empty() { fail BadHistory.no_rows }
  if find_own_ancestor(@history.branches) is some(id) {
    fail BadHistory.own_ancestor(@history.branches[id].name)
  }

  @history
}

fn contradiction(row: Row, problem: Str) -> BadRow { BadRow { line: row.line, problem } }

fn Rebuilder.add_row(edit self, row: Row) {
  var server = @history.servers.get(row.server) else Server { last_time: row.time }
  step = server.last_time - row.time
  if step > @stated_uncertainty {
    fail contradiction(row, "{row.server}'s time goes back by more than the clock uncertainty")
  }

  // A clock that's corrected may step back a little, but the row still came after the last one.
  @history.largest_step = max(@history.largest_step, step)
  server.last_time = max(server.last_time, row.time)
  now = server.last_time
  id = @id_of(row.branch)
  match row.event {
    :promote(base) => {
      @stop_leading(row.server, server)
      @promote(row, id, base, server)
      server.holds = Position { branch: id, seq: base }
    }
    :demote => {
      if not @see_leading(id, now) { fail not_leading(row) }
      @stop_leading(row.server, server)
      @history.branches[id].was_demoted = true
    }
    :write(seq, sender) => {
      if not @see_leading(id, now) { fail not_leading(row) }
      held = server.holds else panic("a leader holds its own branch")
      if seq <= held.seq {
        fail contradiction(row, "{row.branch} is already at {held.seq}")
      }

      position = Position { branch: id, seq }
      @extend_tip(position)
      @history.writes[position] = Write { time: row.time, sender }
      server.holds = position
    }
    :ack(seq) => {
      _ = @see_leading(id, now)  // An acknowledgement may also go out just after a demotion.
      edit write = @history.writes.get(Position { branch: id, seq })
        else fail contradiction(row, "{row.branch} has no write {seq} to acknowledge")
      write.is_acknowledged = true
    }
    :replicated(seq) => {
      // A former leader names itself if it's rewound, or restored from a standby.
      if row.branch.server == row.server { _ = @used.add(id) }
      @stop_leading(row.server, server)
      position = Position { branch: id, seq }
      @confirm(position, now)
      server.holds = position
    }
  }

  @history.servers[row.server] = server
}

fn not_leading(row: Row) -> BadRow {
  contradiction(row, "{row.server} isn't leading term {row.branch.term} at this point in its log")
}

fn Rebuilder.id_of(edit self, name: BranchName) -> BranchId {
  if @ids.get(name) is some(id) { return id }
  id = @history.branches.size
  @ids[name] = id
  @history.branches.push(Branch { name, leader: none, tip: 0 })
  id
}

fn Rebuilder.promote(edit self, row: Row, id: BranchId, base: Seq, server: Server) {
  if not @used.add(id) {
    fail contradiction(row, "{row.server} was already promoted in term {row.branch.term}")
  }

  tenure = Tenure { start: server.last_time, last_seen: server.last_time, ended_by: none }
  @history.branches[id].leader = Leader { base, held: server.holds, tenure }
  @extend_tip(Position { branch: id, seq: base })
}

fn Rebuilder.confirm(edit self, position: Position, now: Moment) {
  @extend_tip(position)
  @history.confirmations.push(Confirmation { position, time: now })
  edit branch = @history.branches[position.branch]
  branch.last_confirmed = max(branch.last_confirmed else now, now)
}

fn Rebuilder.extend_tip(edit self, position: Position) {
  edit branch = @history.branches[position.branch]
  branch.tip = max(branch.tip, position.seq)
}

// Notes that the branch is still being led, or returns false if it isn't.
fn Rebuilder.see_leading(edit self, id: BranchId, now: Moment) -> Bool {
  edit leader = @history.branches[id].leader else return false
  if leader.tenure.ended_by is not none { return false }
  leader.tenure.last_seen = now
  true
}

// A leader that crashes logs no demotion, so its next role also ends its tenure.
fn Rebuilder.stop_leading(edit self, name: Str, server: Server) {
  held = server.holds else return
  edit branch = @history.branches[held.branch]
  if branch.name.server != name or not branch.is_open() { return }
  edit leader = branch.leader else panic("an open branch has a leader")
  leader.tenure.ended_by = server.last_time
}

fn find_own_ancestor(branches: [Branch]) -> BranchId? {
  var reached_from = Map<BranchId, BranchId>()
  for start in 0..branches.size {
    var next: BranchId? = start
    while next is some(id) {
      if reached_from.get(id) is some(earlier) {
        if earlier == start { return id }
        break
      }

      reached_from[id] = start
      next = branches[id].parent()
    }
  }

  none
}
