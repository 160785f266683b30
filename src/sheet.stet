// The format of the sheet that --csv writes and --answers reads back: its columns, and the ' that
// marks a cell so that a spreadsheet won't run or change it.
import csv

// What a column is for in a file of answers. A row names its write by its number or by its sender.
pub type Role = number | sender | answer | ignored

// These are in the sheet's order. Any cell is marked if it could run as a formula, and one of
// :words also if a spreadsheet would change it, as it would 007.
pub table Column | role: Role | format: csv.ColumnFormat {
  status         | :ignored   | :general
  department     | :sender    | :words
  reference      | :sender    | :words
  server         | :number    | :words
  term           | :number    | :words
  seq            | :number    | :words
  time           | :ignored   | :general
  note           | :ignored   | :general
  found          | :answer    | :general
  resent         | :answer    | :general
}

// The columns for answers are only printed if there's a file of them.
pub fn printed_columns(has_answers: Bool) -> List<Column> {
  Column.all.filter(column => has_answers or column.role is not :answer)
}

pub fn column_names(role: Role) -> List<Text> {
  Column.all.filter(column => column.role == role).map(column => "{column.name}")
}

pub fn new_writer(columns: [Column]) -> csv.Writer {
  csv.Writer.for_people(',', columns.map(column => column.format), line_ending: :lf)
}

// Drops a ' even from some cells that --csv wouldn't have marked, as in 'db-1. This is the rule for
// a server, a term and a seq.
pub fn unmark_loosely(cell: Str) -> Text { csv.unescape_formula(cell) }

// Drops a ' only if --csv would have added it. This is the rule for a department and a reference,
// where 'R2 and R2 may be two writes.
pub fn unmark_exactly(column: Column, cell: Str) -> Text {
  unmarked = unmark_loosely(cell)
  if unmarked != cell and as_printed(column, unmarked) == cell { unmarked } else { cell }
}

// The library has no call that just marks a cell, so this writes one and reads it back.
fn as_printed(column: Column, value: Str) -> Text {
  var writer = new_writer([column])
  writer.write_cell(value)
  writer.end_row()
  rows = csv.rows(writer.take_text(), ',') catch _ { panic("a writer's text is well formed") }
  rows[0][0]
}
