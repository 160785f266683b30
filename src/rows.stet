// Reads a log's CSV into rows.
import csv
import time
import ./cells { BadRow, bad_row }

// A write's sequence number. As a position in a history, 0 is before the first write.
pub type Seq = Int where it >= 0

// Each promotion starts a branch. Two servers that can't reach each other may choose the same term,
// so the server is part of the name.
pub data BranchName { server: Text, term: Int }

pub BranchName is Shown {
  fn text(self) -> Text { "{@server}/{@term}" }
}

// Who sent a write, and what their system calls it. The reference may be empty.
pub data Sender { department: Text, reference: Text }

pub type Event = promote(Seq) | demote | write(Seq, Sender) | ack(Seq) | replicated(Seq)

// `branch` is the one that was copied in a `replicated` row, and the server's own in any other.
pub data Row { line: Int, time: Moment, server: Text, branch: BranchName, event: Event }

const columns: List<Text> = [
  "time", "server", "event", "term", "seq", "source", "department", "reference",
]

table Kind   | unused_columns: List<Text> {
  promote    | ["source", "department", "reference"]
  demote     | ["seq", "source", "department", "reference"]
  write      | ["source"]
  ack        | ["source", "department", "reference"]
  replicated | ["department", "reference"]
}

// Ditto marks on two rows make one cell of all that's between them, which has a comma for each
// column but one. If they're in the first or the last column, that cell's line break is at one end,
// where it would be trimmed off and the hidden row go unnoticed.
fn refuse_hidden_row(reader: csv.Reader, column: Str, text: Str) {
  has_room_for_a_row = text.count(",") >= columns.size - 1
  if has_room_for_a_row {
    cells.refuse_line_break(reader, cells.untrimmed(reader, column))
  }
}

fn optional_cell(reader: csv.Reader, column: Str) -> Str {
  text = cells.optional(reader, column)
  refuse_hidden_row(reader, column, text)
  text
}

fn cell(reader: csv.Reader, column: Str) -> Str {
  text = cells.required(reader, column)
  refuse_hidden_row(reader, column, text)
  text
}

fn number(reader: csv.Reader, column: Str) -> Seq {
  cells.parse_number(reader, column, cell(reader, column))
}

fn parse_row(reader: csv.Reader) -> Row {
  moment = time.parse(cell(reader, "time"))
    else fail bad_row(reader, "time must be like 2027-01-06T02:10:00Z, with Z or an offset")
  server = cell(reader, "server")
  kind = Kind.from_name(cell(reader, "event"))
    else fail bad_row(reader, "event must be promote, demote, write, ack or replicated")
  for column in kind.unused_columns {
    if not optional_cell(reader, column).is_empty() {
      fail bad_row(reader, "{column} must be empty when the event is {kind.name}")
    }
  }

  leader = if kind is :replicated { cell(reader, "source") } else { server }
  branch = BranchName { server: leader, term: number(reader, "term") }
  event: Event = match kind {
    :promote => :promote(number(reader, "seq"))
    :demote => :demote
    :write => :write(number(reader, "seq"), Sender {
      department: cell(reader, "department"),
      reference: optional_cell(reader, "reference"),
    })
    :ack => :ack(number(reader, "seq"))
    :replicated => :replicated(number(reader, "seq"))
  }

  Row { line: reader.line, time: moment, server, branch, event }
}

pub fn each_row(text: Str, handle: fn(Row) fails BadRow) {
  var reader = cells.read_header(text)
  if reader.names.sorted() != columns.sorted() {
    fail bad_row(reader, "the header must have just these columns: {columns.join(",")}")
  }

  while cells.next_row(edit reader) { handle(parse_row(reader)) }
}
