import ./audit
import ./report
import ./samples { ack, acked_write, at, demote, history_of, promote, replicated, write }

test "a promotion branches from what the server held, whichever log is read first" {
  a = promote(0, "a", 1, 0) + write(1, "a", 1, 1) + write(2, "a", 1, 2)
  b = replicated(1, "b", "a", 1, 1) + promote(9, "b", 2, 1)
  branches = history_of([each(a + b, b + a)]).branches
  parent = branches.find_where(branch => branch.name.server == "a") else panic("a led")
  expect branches.size == 2 and branches[parent].tip == 2
  expect branches[1 - parent].leader?.held == Position { branch: parent, seq: 1 }
}

test "two servers' writes stay apart, even with the same term and number" {
  writes = history_of([
    promote(0, "a", 1, 0),
    promote(0, "b", 1, 0),
    write(1, "a", 1, 1),
    acked_write(1, "b", 1, 1),
  ]).writes
  expect writes.values().map(found => found.is_acknowledged) == [false, true]
}

test "a late or repeated acknowledgement belongs to the term that it names" {
  writes = history_of([
    promote(0, "a", 1, 0),
    write(1, "a", 1, 1),
    demote(2, "a", 1),
    promote(3, "a", 2, 0),
    write(4, "a", 2, 1),
    ack(5, "a", 1, 1),
    ack(6, "a", 1, 1),
  ]).writes
  expect writes.values().map(found => found.is_acknowledged) == [true, false]
}

test "a tenure ends at a demotion, by the server's next role, or not at all" {
  (last_row, last_seen, ended_by) = each<(Text, Moment, Moment?)>(
    (demote(9, "a", 1), at(9), at(9)),
    (replicated(9, "a", "b", 2, 1), at(1), at(9)),
    (promote(9, "a", 2, 1), at(1), at(9)),
    (replicated(8, "b", "a", 1, 1) + promote(9, "b", 2, 1), at(1), none),
  )
  branches = history_of([promote(0, "a", 1, 0), write(1, "a", 1, 1), last_row]).branches
  expect branches[0].leader?.tenure == Tenure { start: at(0), last_seen, ended_by }
}

test "a clock may step back within the uncertainty" {
  branches = history_of([promote(10, "a", 1, 0), demote(8, "a", 1)]).branches
  expect branches[0].leader?.tenure == Tenure { start: at(10), last_seen: at(10), ended_by: at(10) }
}

test "a write keeps the time that was logged, even after a step back" {
  writes = history_of([promote(10, "a", 1, 0), write(9, "a", 1, 1)]).writes
  expect writes.values().map(found => found.time) == [at(9)]
}

test "an acknowledgement shows that its server still leads, unless it was demoted" {
  (before_ack, last_seen) = each<(Text, Int)>(("", 9), (demote(5, "a", 1), 5))
  lines = [promote(0, "a", 1, 0), write(1, "a", 1, 1), before_ack, ack(9, "a", 1, 1)]
  expect history_of(lines).branches[0].leader?.tenure.last_seen == at(last_seen)
}

test "a branch's last confirmation is the latest, whichever log is read first" {
  (b, c) = (replicated(9, "b", "a", 1, 1), replicated(5, "c", "a", 1, 1))
  expect history_of([each(b + c, c + b)]).branches[0].last_confirmed == at(9)
}

test "a row that can't follow the rows before it is refused" {
  last_row = each(
    write(7, "a", 1, 7),  // The clock steps back too far.
    write(11, "a", 1, 6),
    write(11, "a", 2, 7),
    write(11, "b", 1, 7),
    ack(11, "a", 1, 7),
    ack(11, "b", 1, 6),
    demote(11, "b", 1),
    promote(11, "a", 1, 6),
  )
  expect history_of([promote(0, "a", 1, 5), write(10, "a", 1, 6), last_row]) fails BadRow {
    line: 4,
    ..,
  }
}

test "a write after a demotion, or after the leader was restored, is refused" {
  stopped = each(demote(1, "a", 1), replicated(1, "a", "a", 1, 0))
  expect history_of([promote(0, "a", 1, 0), stopped, write(2, "a", 1, 1)]) fails BadRow {
    line: 4,
    ..,
  }
}

test "a server can't be promoted in a term that it has already copied as its own" {
  copied = replicated(0, "a", "a", 1, 0) + replicated(1, "a", "b", 2, 0)
  expect history_of([copied, promote(2, "a", 1, 0)]) fails BadRow { line: 4, .. }
}

test "empty logs, and branches that descend from each other, are refused" {
  expect history_of([]) fails BadHistory.no_rows
  expect history_of([
    replicated(0, "a", "b", 2, 5),
    promote(1, "a", 1, 5),
    replicated(0, "b", "a", 1, 5),
    promote(1, "b", 2, 5),
  ]) fails BadHistory.own_ancestor(_)
}

type Name = a | b
type Small = Int where 0 <= it <= 3
type Verb = promote | demote | write | ack | replicated(source: Name)
data Drawn { second: Small, server: Name, verb: Verb, is_late: Bool, term: Small, seq: Small }

fn Drawn.time(self, count: Int) -> Int {
  count - if @is_late { @second } else { 0 }
}

fn Drawn.text(self, count: Int) -> Text {
  (time, server) = (@time(count), @server.name)
  match @verb {
    :promote => promote(time, server, @term, @seq)
    :demote => demote(time, server, @term)
    :write => write(time, server, @term, @seq, "Lab,r{count}")
    :ack => ack(time, server, @term, @seq)
    :replicated(source) => replicated(time, server, source.name, @term, @seq)
  }
}

// The rules of README.md and NOTES.md for one more row, by looking back over all the earlier ones.
fn can_follow(row: Drawn, earlier: [Drawn]) -> Bool {
  for count, other in earlier {
    if other.server == row.server and other.time(count) - row.time(earlier.size) > 2 {
      return false
    }
  }

  own = earlier.filter(other => other.server == row.server)
  latest = own.last_where(other => other.verb is not :ack)
  is_leading = latest is some(last) and last.verb is :promote | :write and last.term == row.term
  match row.verb {
    :promote => not own.any(other => other.names_own_term() and other.term == row.term)
    :demote => is_leading
    :write => is_leading and latest is some(last) and last.seq < row.seq
    :ack => own.any(other => other.verb is :write and other.is_about_same_write(row))
    :replicated(_) => true
  }
}

fn Drawn.names_own_term(self) -> Bool { @verb is not :replicated(source) or source == @server }

fn Drawn.is_about_same_write(self, other: Drawn) -> Bool {
  (@server, @term, @seq) == (other.server, other.term, other.seq)
}

// Each row is a file of its own, since a server may have several.
fn read_files(drawn: [Drawn]) -> Rebuilder {
  var rebuilder = Rebuilder(samples.uncertainty)
  for count, row in drawn { rebuilder.add_log(samples.log_of([row.text(count)])) }
  rebuilder
}

test "a row is refused just if it can't be true, and no other is skipped" (drawn: List<Drawn>) {
  var taken = List<Drawn>()
  for row in drawn {
    if can_follow(row, taken) {
      taken.push(row)
    } else {
      expect read_files(taken + [row]) fails BadRow { line: 2, .. }
    }
  }

  var expected = List<(Text, Text, Bool)>()
  for count, row in taken {
    if row.verb is :write {
      is_acknowledged = taken.any(other => other.verb is :ack and other.is_about_same_write(row))
      expected.push(("{row.server.name}/{row.term} #{row.seq}", "r{count}", is_acknowledged))
    }
  }

  rebuilder = read_files(taken)
  stored = rebuilder.history.writes.map((position, saved) => {
    (rebuilder.history.label(position), saved.sender.reference, saved.is_acknowledged)
  })

  expect stored == expected

  var largest_step = 0
  for count, row in taken {
    for earlier_count, earlier in taken[..count] {
      if earlier.server == row.server {
        largest_step = max(largest_step, earlier.time(earlier_count) - row.time(count))
      }
    }
  }

  expect rebuilder.history.largest_step == Duration.from_seconds(largest_step)

  // However odd the night, its report names a survivor and shows each write once.
  logged = rebuilder.finish() catch _ { return }
  found = audit.examine(logged, samples.uncertainty)
  expect not found.survivors.is_empty()
  words = report.text(found).words().map(word => "{word}")
  expect expected.all(((_, reference, _)) => words.count(word => word == reference) == 1)
}
