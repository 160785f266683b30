// Reads a log's CSV into rows, by helpers that read the answers too. No message quotes a cell that
// was refused, since a file that's given by mistake may hold clinical content.
import csv
import time

// A write's sequence number. As a position in a history, 0 is before the first write.
pub type Seq = Int where it >= 0

// Each promotion starts a branch. Two servers that can't reach each other may choose the same term,
// so the server is part of the name.
pub data BranchName { server: Text, term: Int }

pub BranchName is Shown {
  fn text(self) -> Text { "{@server}/{@term}" }
}

// Who sent a write, and what their system calls it. The reference may be empty.
pub data Sender { department: Text, reference: Text }

pub type Event = promote(Seq) | demote | write(Seq, Sender) | ack(Seq) | replicated(Seq)

// `branch` is the one that was copied in a `replicated` row, and the server's own in any other.
pub data Row { line: Int, time: Moment, server: Text, branch: BranchName, event: Event }

pub data BadRow { line: Int, problem: Text }

const columns: List<Text> = [
  "time", "server", "event", "term", "seq", "source", "department", "reference",
]

table Kind   | unused_columns: List<Text> {
  promote    | ["source", "department", "reference"]
  demote     | ["seq", "source", "department", "reference"]
  write      | ["source"]
  ack        | ["source", "department", "reference"]
  replicated | ["department", "reference"]
}

pub fn bad_row(reader: csv.Reader, problem: Str) -> BadRow { BadRow { line: reader.line, problem } }

fn bad_csv(error: csv.ParseError) -> BadRow {
  BadRow { line: error.line, problem: "{error.kind.message()}" }
}

// Two stray quotes make one cell of all that's between them, even if that takes in other rows.
pub fn refuse_line_break(reader: csv.Reader, text: Str) {
  if text.has('\n') or text.has('\r') {
    problem = "a cell has a line break, so a stray quote or a ditto mark may be hiding rows"
    fail bad_row(reader, problem)
  }
}

pub fn optional_cell(reader: csv.Reader, column: Str) -> Text {
  untrimmed = reader.get(column) else panic("the header has every column")
  text = untrimmed.trim()
  for char in text.chars {
    if char.is_unsafe_to_print() { fail bad_row(reader, "{column} has a control character") }
  }

  // Ditto marks in the first or last column hide a row behind a line break that's trimmed off.
  if text.size < untrimmed.size and text.count(",") >= reader.row.size - 1 {
    refuse_line_break(reader, untrimmed)
  }

  text
}

pub fn cell(reader: csv.Reader, column: Str) -> Text {
  text = optional_cell(reader, column)
  if text.is_empty() { fail bad_row(reader, "{column} is empty") }
  text
}

pub fn parse_number(reader: csv.Reader, column: Str, text: Str) -> Seq {
  if text.to_int() is some(value) and value >= 0 { return value }
  fail bad_row(reader, "{column} must be a whole number from 0 to {Int.max_value()}")
}

fn number(reader: csv.Reader, column: Str) -> Seq {
  parse_number(reader, column, cell(reader, column))
}

fn parse_row(reader: csv.Reader) -> Row {
  moment = time.parse(cell(reader, "time"))
    else fail bad_row(reader, "time must be like 2027-01-06T02:10:00Z, with Z or an offset")
  server = cell(reader, "server")
  kind = Kind.from_name(cell(reader, "event"))
    else fail bad_row(reader, "event must be promote, demote, write, ack or replicated")
  for column in kind.unused_columns {
    if not optional_cell(reader, column).is_empty() {
      fail bad_row(reader, "{column} must be empty when the event is {kind.name}")
    }
  }

  leader = if kind is :replicated { cell(reader, "source") } else { server }
  branch = BranchName { server: leader, term: number(reader, "term") }
  event: Event = match kind {
    :promote => :promote(number(reader, "seq"))
    :demote => :demote
    :write => :write(number(reader, "seq"), Sender {
      department: cell(reader, "department"),
      reference: optional_cell(reader, "reference"),
    })
    :ack => :ack(number(reader, "seq"))
    :replicated => :replicated(number(reader, "seq"))
  }

  Row { line: reader.line, time: moment, server, branch, event }
}

// A row that's cut short may still parse, as when 101 is cut to 10.
fn check_last_line(text: Str) {
  if text.ends_with("\n") or text.trim_prefix("\u{feff}").is_empty() { return }
  fail BadRow {
    line: text.count("\n") + 1,
    problem: "the last line has no line end, so the file may be truncated; if it's whole, add one",
  }
}

pub fn read_header(text: Str) -> csv.Reader {
  check_last_line(text)
  csv.named_reader(text, ',') catch e { fail bad_csv(e) }
}

pub fn next_row(edit reader: csv.Reader) -> Bool {
  reader.next() catch e { fail bad_csv(e) }
}

pub fn each_row(text: Str, handle: fn(Row) fails BadRow) {
  var reader = read_header(text)
  if reader.names.sorted() != columns.sorted() {
    fail bad_row(reader, "the header must have just these columns: {columns.join(",")}")
  }

  while next_row(edit reader) { handle(parse_row(reader)) }
}
