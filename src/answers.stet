// Reads what the staff have learned: which writes they looked for in the database, and which have
// been sent again.
import csv
import ./history { BranchId, History, Position }
import ./rows { BadRow, BranchName, bad_row, cell, optional_cell }

// Whether a write is in the database that's now in use, and the line of the file that says so.
pub data Lookup { is_found: Bool, line: Int }

// All that the rows say about one write.
pub data Answer { lookup: Lookup? = none, is_resent: Bool = false }

pub type Answers = Map<Position, Answer>

const columns: List<Text> = ["server", "term", "seq", "found", "resent"]

// The other columns of --csv, so that a saved sheet can be fed back.
const ignored_columns: List<Text> = ["status", "department", "reference", "time", "note"]

pub fn parse(text: Str, logged: History) -> Answers {
  var reader = rows.read_header(text)
  check_header(reader)
  var ids = Map<BranchName, BranchId>(), given = Map<Position, Answer>()
  for id, branch in logged.branches { ids[branch.name] = id }
  while rows.next_row(edit reader) {
    name = BranchName { server: unmarked_cell(reader, "server"), term: number(reader, "term") }
    seq = number(reader, "seq")
    answer = Answer { lookup: parse_found(reader), is_resent: parse_resent(reader) }
    if ids.get(name) is some(branch) and logged.writes.has(Position { branch, seq }) {
      given.get_or_insert(Position { branch, seq }, Answer {}).add(answer)
    } else {
      fail bad_row(reader, "no log shows this write")
    }
  }

  given
}

// The refusal for two lookups that can't both be true.
pub fn contradiction(one: Lookup, other: Lookup) -> BadRow {
  BadRow {
    line: max(one.line, other.line),
    problem: "this answer contradicts the one on line {min(one.line, other.line)}",
  }
}

fn Answer.add(edit self, later: Answer) {
  if @lookup is some(first) and later.lookup is some(second) and first.is_found != second.is_found {
    fail contradiction(first, second)
  }

  @lookup = @lookup else later.lookup
  @is_resent = @is_resent or later.is_resent
}

fn check_header(reader: csv.Reader) {
  if reader.names.filter(name => not ignored_columns.has(name)).sorted() != columns.sorted() {
    problem = "the header must have these columns, and no others but those of --csv"
    fail bad_row(reader, "{problem}: {columns.join(",")}")
  }
}

// Drops the ' with which --csv keeps a spreadsheet from changing a cell.
fn unmarked_cell(reader: csv.Reader, column: Str) -> Text {
  csv.unescape_formula(cell(reader, column))
}

fn number(reader: csv.Reader, column: Str) -> rows.Seq {
  rows.parse_number(reader, column, unmarked_cell(reader, column))
}

fn parse_found(reader: csv.Reader) -> Lookup? {
  match optional_cell(reader, "found").lower_ascii() {
    "yes" => Lookup { is_found: true, line: reader.line }
    "no" => Lookup { is_found: false, line: reader.line }
    "" => none
    else => fail bad_row(reader, "found must be yes, no or empty")
  }
}

fn parse_resent(reader: csv.Reader) -> Bool {
  match optional_cell(reader, "resent").lower_ascii() {
    "yes" => true
    "" => false
    else => fail bad_row(reader, "resent must be yes or empty")
  }
}
