// Reads the CSV of a log or of the answers. No message quotes a cell that was refused, since a file
// that's given by mistake may hold clinical content.
import csv

pub data BadRow { line: Int, problem: Text }

type WholeNumber = Int where it >= 0

pub fn bad_row(reader: csv.Reader, problem: Str) -> BadRow { BadRow { line: reader.line, problem } }

pub fn read_header(text: Str) -> csv.Reader {
  check_last_line(text)
  csv.named_reader(text, ',') catch e { fail bad_csv(e) }
}

pub fn next_row(edit reader: csv.Reader) -> Bool {
  reader.next() catch e { fail bad_csv(e) }
}

pub fn untrimmed(reader: csv.Reader, column: Str) -> Str {
  reader.get(column) else panic("the header has every column")
}

pub fn optional(reader: csv.Reader, column: Str) -> Str {
  text = untrimmed(reader, column).trim()
  for char in text.chars {
    if char.is_unsafe_to_print() { fail bad_row(reader, "{column} has a control character") }
  }

  text
}

pub fn required(reader: csv.Reader, column: Str) -> Str {
  text = optional(reader, column)
  if text.is_empty() { fail bad_row(reader, "{column} is empty") }
  text
}

pub fn parse_number(reader: csv.Reader, column: Str, text: Str) -> WholeNumber {
  if text.to_int() is some(value) and value >= 0 { return value }
  fail bad_row(reader, "{column} must be a whole number from 0 to {Int.max_value()}")
}

// Two stray quotes make one cell of all that's between them, even if that takes in other rows.
pub fn refuse_line_break(reader: csv.Reader, text: Str) {
  if text.has('\n') or text.has('\r') {
    problem = "a cell has a line break, so a stray quote or a ditto mark may be hiding rows"
    fail bad_row(reader, problem)
  }
}

// A row that's cut short may still parse, as when 101 is cut to 10.
fn check_last_line(text: Str) {
  if text.ends_with("\n") or text.trim_prefix("\u{feff}").is_empty() { return }
  fail BadRow {
    line: text.count("\n") + 1,
    problem: "the last line has no line end, so the file may be truncated; if it's whole, add one",
  }
}

fn bad_csv(error: csv.ParseError) -> BadRow {
  BadRow { line: error.line, problem: "{error.kind.message()}" }
}
