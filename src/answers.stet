// Reads what the staff have learned: which writes they looked for in the database, and which have
// been sent again.
import csv
import ./cells { BadRow, bad_row }
import ./history { BranchId, History, Position, Write }
import ./rows { BranchName, Sender, Seq }
import ./sheet { Column }

// Whether a write is in the database that's now in use, and the line of the file that says so.
pub data Lookup { is_found: Bool, line: Int }

// All that the rows say about one write.
pub data Answer {
  lookup: Lookup? = none,
  // A `yes` for a department and reference that other writes have too. It settles nothing, since
  // any of them may be the one that was found.
  shared_yes: Lookup? = none,
  is_resent: Bool = false,
}

pub type Answers = Map<Position, Answer>

const number_columns = sheet.column_names(:number)
const sender_columns = sheet.column_names(:sender)
const answer_columns = sheet.column_names(:answer)
const ignored_columns = sheet.column_names(:ignored)

pub fn parse(text: Str, logged: History) -> Answers {
  var reader = cells.read_header(text)
  check_header(reader)
  var ids = Map<BranchName, BranchId>(), answers = Map<Position, Answer>()
  for id, branch in logged.branches { ids[branch.name] = id }
  var by_sender = Map<Sender, List<Position>>()  // This is only filled in if a row needs it.
  while cells.next_row(edit reader) {
    for content in reader.row { cells.refuse_line_break(reader, content) }
    if number_columns.any(column => is_filled(reader, column)) {
      add_by_number(edit answers, reader, ids, logged.writes)
    } else {
      if by_sender.is_empty() { by_sender = positions_by_sender(logged.writes) }
      add_by_sender(edit answers, reader, by_sender)
    }
  }

  answers
}

fn add_by_number(
  edit answers: Answers,
  reader: csv.Reader,
  ids: Map<BranchName, BranchId>,
  writes: Map<Position, Write>,
) {
  name = BranchName { server: loosely_unmarked(reader, :server), term: parse_number(reader, :term) }
  seq = parse_number(reader, :seq)
  answer = parse_answer(reader)
  if ids.get(name) is some(branch) and writes.has(Position { branch, seq }) {
    answers.get_or_insert(Position { branch, seq }, Answer {}).add(answer)
  } else {
    fail bad_row(reader, "no log shows this write")
  }
}

// Whether this write was answered `no`, and whether it's marked resent.
spec fn no_and_resent(answers: Answers, position: Position) -> (Bool, Bool) {
  (answers.get(position)?.lookup?.is_found == false, answers.get(position)?.is_resent == true)
}

fn add_by_sender(
  edit answers: Answers,
  reader: csv.Reader,
  by_sender: Map<Sender, List<Position>>,
) {
  // A `no` or a `resent` only reaches a write that's alone with its department and reference.
  claim every position: Position {
    if no_and_resent(answers, position) != no_and_resent(old answers, position) {
      any _, named in by_sender { named.size == 1 and named[0] == position }
    }
  }

  sender = parse_sender(reader)
  answer = parse_answer(reader)
  positions = by_sender.get(sender)
    else fail bad_row(reader, "no log shows a write with this department and reference")
  if positions.size == 1 {
    answers.get_or_insert(positions[0], Answer {}).add(answer)
  } else if answer.is_resent or answer.lookup?.is_found == false {
    problem =
      "several writes have this department and reference, so a no or a resent can't say which"
    fail bad_row(reader, "{problem}; name the write by its server, term and seq")
  } else if answer.lookup is some(yes) {
    add_shared_yes(edit answers, positions, yes)
  }
}

fn add_shared_yes(edit answers: Answers, positions: [Position], yes: Lookup) {
  // A sheet may have a row for each of many such writes, and repeats add nothing.
  if answers.get(positions[0])?.shared_yes is not none { return }
  for position in positions {
    edit answer = answers.get_or_insert(position, Answer {})
    answer.shared_yes = yes
  }
}

fn positions_by_sender(writes: Map<Position, Write>) -> Map<Sender, List<Position>> {
  // A department and reference lead to each of their own writes once, and to no other write.
  claim every sender: Sender {
    every position: Position {
      (result.get(sender)?.count(other => other == position) else 0)
        == if writes.get(position)?.sender == sender { 1 } else { 0 }
    }
  }

  var by_sender = Map<Sender, List<Position>>()
  for position, write in writes {
    invariant every sender: Sender {
      every done: Position {
        (by_sender.get(sender)?.count(other => other == done) else 0)
          == if not _rest.has(done) and writes.get(done)?.sender == sender { 1 } else { 0 }
      }
    }

    by_sender.get_or_insert(write.sender, []).push(position)
  }

  by_sender
}

// The refusal for two lookups that can't both be true.
pub fn contradiction(one: Lookup, other: Lookup) -> BadRow {
  BadRow {
    line: max(one.line, other.line),
    problem: "this answer contradicts the one on line {min(one.line, other.line)}",
  }
}

fn Answer.add(edit self, later: Answer) {
  if @lookup is some(first) and later.lookup is some(second) and first.is_found != second.is_found {
    fail contradiction(first, second)
  }

  @lookup = @lookup else later.lookup
  @is_resent = @is_resent or later.is_resent
}

fn check_header(reader: csv.Reader) {
  names = Set.of(reader.names)
  is_numbered =
    number_columns.any(name => names.has(name)) or not sender_columns.all(name => names.has(name))
  required = if is_numbered { number_columns + answer_columns } else { answer_columns }
  if names.difference(Set.of(sender_columns + ignored_columns)) != Set.of(required) {
    problem = "the header must have these columns, and no others but those of --csv"
    by_number = (number_columns + answer_columns).join(",")
    by_sender = (sender_columns + answer_columns).join(",")
    fail bad_row(reader, "{problem}: {by_number} or {by_sender}")
  }
}

fn is_filled(reader: csv.Reader, column: Str) -> Bool {
  reader.get(column) is some(text) and not text.trim().is_empty()
}

fn parse_number(reader: csv.Reader, column: Column) -> Seq {
  cells.parse_number(reader, column.name, loosely_unmarked(reader, column))
}

fn loosely_unmarked(reader: csv.Reader, column: Column) -> Text {
  sheet.unmark_loosely(cells.required(reader, column.name))
}

fn exactly_unmarked(reader: csv.Reader, column: Column) -> Text {
  sheet.unmark_exactly(column, cells.required(reader, column.name))
}

fn parse_sender(reader: csv.Reader) -> Sender {
  if not sender_columns.all(column => is_filled(reader, column)) {
    fail bad_row(reader, "a row needs a server, term and seq, or a department and reference")
  }

  Sender {
    department: exactly_unmarked(reader, :department),
    reference: exactly_unmarked(reader, :reference),
  }
}

fn parse_answer(reader: csv.Reader) -> Answer {
  Answer { lookup: parse_found(reader), is_resent: parse_resent(reader) }
}

fn parse_found(reader: csv.Reader) -> Lookup? {
  match cells.optional(reader, Column.found.name).lower_ascii() {
    "yes" => Lookup { is_found: true, line: reader.line }
    "no" => Lookup { is_found: false, line: reader.line }
    "" => none
    else => fail bad_row(reader, "found must be yes, no or empty")
  }
}

fn parse_resent(reader: csv.Reader) -> Bool {
  match cells.optional(reader, Column.resent.name).lower_ascii() {
    "yes" => true
    "" => false
    else => fail bad_row(reader, "resent must be yes or empty")
  }
}
