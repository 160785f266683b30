import csv
import ./answers
import ./audit
import ./samples { ack, acked_write, demote, history_of, number_header, promote, replicated, write }

type Department = lab | pharmacy

table Reference | text: Str {
  blank         | ""
  first         | "R1"
  second        | "=R2"  // The CSV quotes a row that has this.
}

// A write, and the status that it should end with.
data Planned { status: Status, department: Department, reference: Reference, is_acknowledged: Bool }

fn Planned.has_pair_of(self, other: Planned) -> Bool {
  @reference is not :blank and (@department, @reference) == (other.department, other.reference)
}

// A night in which these writes are numbered from 1, and each ends with its status. The surviving
// ones have to come first, and the stranded ones last.
fn history_as_planned(writes: [Planned]) -> History {
  var log = promote(0, "a", 1, 0)
  for at, planned in writes {
    log += write(1, "a", 1, at + 1, "{planned.department.name},{planned.reference.text}")
    if planned.is_acknowledged { log += ack(1, "a", 1, at + 1) }
  }

  log += demote(2, "a", 1)
  log += replicated(2, "b", "a", 1, writes.count(planned => planned.status is :surviving))
  log += promote(9, "b", 2, writes.count(planned => planned.status is not :stranded))
  history_of([log])
}

// The heading of each section that lists this write, and its notes there.
fn listings(printed: Str, planned: Planned, seq: Int) -> List<(Text, Text)> {
  var heading = "", listed = List<(Text, Text)>()
  for line in printed.lines() {
    title = line.cut(':').0
    if title == title.upper_ascii() and not line.starts_with(" ") { heading = title }
    if line.starts_with("  a/1 #{seq} ") {
      // The notes follow the branch, the number, the time and any reference.
      notes = line.words().list()[if planned.reference is :blank { 3 } else { 4 }..].join(" ")
      listed.push((heading, notes))
    }
  }

  listed
}

test "a write is marked just if its department may be told to resend its reference twice" (
  drawn: List<Planned>,
) {
  writes = drawn.sorted_by(planned => -Int(planned.status))
  to_resend = writes.filter(planned => planned.is_acknowledged and planned.status is not :surviving)
  unacknowledged =
    writes.filter(planned => not planned.is_acknowledged and planned.status is not :surviving)
  found = audit.examine(history_as_planned(writes), samples.uncertainty)
  (printed, exported) = (text(found), csv.rows(spreadsheet(found), ','))
  for at, planned in writes {
    [(_, notes)] = listings(printed, planned, at + 1) else panic("it's listed once")
    expect exported.filter(cells => cells[5] == "{at + 1}").map(cells => cells[7])
      == if planned.is_acknowledged { [notes] } else { [] }

    var last_notes = List<Text>()
    if to_resend.has(planned) {
      count = to_resend.count(other => other.has_pair_of(planned))
      if count >= 2 {
        last_notes.push("check first: {count} stranded or undetermined writes share this reference")
      }

      if unacknowledged.any(other => other.has_pair_of(planned)) {
        last_notes.push("check first: a write with no ack shares this reference")
      }
    }

    parts = notes.split_text("; ").map(part => "{part}")
    expect parts.last_items(last_notes.size) == last_notes
    expect parts.count(part => part.ends_with("this reference")) == last_notes.size
  }

  for at, line in spreadsheet(found).lines() {
    if line.contains(";") {
      expect line == exported[at].map(cell => "\"{cell}\"").join(",")
    }
  }
}

// The planned `status` is a write's real fate here, and the logs leave every write undetermined.
data Followed { planned: Planned, is_looked_up: Bool, is_resent: Bool }

test "with answers, each write is listed once, and one that's resent is never to be planned again" (
  drawn: List<Followed>,
) {
  writes = drawn.sorted_by(write => write.planned.status is not :surviving)
  logged =
    history_as_planned(writes.map(write => Planned { ..write.planned, status: :undetermined }))
  cells_given = writes.map(write => {
    truth = if write.planned.status is :surviving { "yes" } else { "no" }
    "{if write.is_looked_up { truth } else { "" }},{if write.is_resent { "yes" } else { "" }}"
  })

  var sheet: Text = number_header
  for at, cells in cells_given { sheet += "a,1,{at + 1},{cells}\n" }
  found = audit.examine(logged, samples.uncertainty, answers_file: answers.parse(sheet, logged))
  (printed, exported) = (text(found), csv.rows(spreadsheet(found), ','))
  var to_resend = 0, to_look_up = 0, to_check = 0
  for at, write in writes {
    [(heading, notes)] = listings(printed, write.planned, at + 1) else panic("it's listed once")
    if not write.planned.is_acknowledged {
      expect heading == "NOT ACKNOWLEDGED"
    } else {
      expect (heading == "RESENT") == write.is_resent
    }

    (status, remarked) = if heading is "RESENT" | "NOT ACKNOWLEDGED" {
      ("{notes.cut(';').0}", "{notes.cut_text("; ").1 else ""}")
    } else {
      (heading.lower_ascii(), notes)
    }

    expect status != if write.planned.status is :surviving { "stranded" } else { "surviving" }
    expect notes.contains("settled by lookup") == (status != "undetermined")
    expect notes.contains("already resent") == write.is_resent
    expect notes.contains("check for a duplicate") == (write.is_resent and status != "stranded")
    expect exported
        .filter(cells => cells[5] == "{at + 1}")
        .map(cells => "{cells[0]},{cells[7..].join(",")}")
      == if write.planned.is_acknowledged { ["{status},{remarked},{cells_given[at]}"] } else { [] }

    if heading == "STRANDED" { to_resend += 1 }
    if heading == "UNDETERMINED" { to_look_up += 1 }
    if notes.contains("check for a duplicate") { to_check += 1 }
  }

  expect printed.lines()[2]
    == "Still to do: {to_resend} to resend, {to_look_up} to look up, {to_check} to check for a duplicate"
  expect found.needs_attention() == (to_resend + to_look_up + to_check > 0)
}

// Any other write with the reference may be in the database, or be planned again, whatever its
// fate.
test "a write to resend says to check first just if another logged write has its reference" (
  drawn: List<(Planned, Bool)>,
) {
  writes = drawn.sorted_by(((planned, _)) => -Int(planned.status))
  logged = history_as_planned(writes.map(((planned, _)) => planned))
  var sheet: Text = number_header
  for at, (_, is_resent) in writes {
    if is_resent { sheet += "a,1,{at + 1},,yes\n" }
  }

  found = audit.examine(logged, samples.uncertainty, answers_file: answers.parse(sheet, logged))
  (printed, exported) = (text(found), csv.rows(spreadsheet(found), ','))
  for at, (planned, _) in writes {
    [(heading, notes)] = listings(printed, planned, at + 1) else panic("it's listed once")
    if heading is not "STRANDED" | "UNDETERMINED" { continue }
    count = writes.count(((other, _)) => other.has_pair_of(planned))
    expect notes.contains("check first") == (count > 1)
    expect exported.filter(cells => cells[5] == "{at + 1}").map(cells => cells[7]) == [notes]
  }
}

// `width` is in columns of a terminal.
table Letter | text: Str | width: Int {
  ascii      | "x"       | 1
  accented   | "ö"       | 1
  wide       | "薬"      | 2
}

table Length | characters: Int {
  empty      | 0
  short      | 3
  at_limit   | 64
  past_limit | 65
  huge       | 5000
}

data Sized { letter: Letter, length: Length, has_note: Bool }

fn Sized.width(self) -> Int { @letter.width * @length.characters }

test "notes line up after the widest reference of up to 64 characters" (drawn: List<Sized>) {
  var log = promote(0, "a", 1, 1000), expected = List<Text>()
  for at, sized in drawn {
    reference = sized.letter.text.repeat(sized.length.characters)
    log += write(1, "a", 1, 1001 + at, "Lab,{reference}")
    if not sized.has_note { log += ack(1, "a", 1, 1001 + at) }

    // The writes with no ack have their verdict as a note, and a table of their own.
    aligned =
      drawn.filter(other => other.has_note == sized.has_note and other.length.characters <= 64)
    width = aligned.map(other => other.width()).max() else 0
    padding = " ".repeat(if aligned.has(sized) { width - sized.width() } else { 0 })
    note = if sized.has_note { "surviving" } else { "" }
    expected.push("  a/1 #{1001 + at}  {samples.at(1)}  {reference}{padding}  {note}".trim_end())
  }

  printed = text(audit.examine(history_of([log]), samples.uncertainty))
  listed = printed.lines().filter(line => line.starts_with("  a/1 #")).map(line => copy line)
  expect listed.sorted() == expected
}

fn overview_after(lines: [Text], answer_rows: Str) -> List<Text> {
  logged = history_of(lines)
  answers_file = answers.parse(number_header + answer_rows, logged)
  overview(audit.examine(logged, samples.uncertainty, answers_file: answers_file))
    .lines()
    .map(line => "{line}")
}

fn suggestions(printed: [Text]) -> List<Text> {
  printed.filter_map(line => line.strip_prefix("Look up next: ").map(rest => "{rest}"))
}

test "each branch gets one write to look up, in the order of the warnings" {
  var log = ""
  for term in [1, 2, 10] {
    log += promote(term, "a", term, 0) + acked_write(term, "a", term, 1, "Lab,R{term}")
    log += write(term, "a", term, 2)
  }

  printed = overview_after([log, promote(20, "b", 11, 2), replicated(30, "a", "b", 11, 2)], "")
  expect suggestions(printed) == ["a/10 #1 (Lab, R10)", "a/1 #1 (Lab, R1)", "a/2 #1 (Lab, R2)"]
  expect printed.last_items(3).map(line => "{line.cut(':').0.trim()}") == ["a/10", "a/1", "a/2"]
}

test "a write isn't suggested if it's resent, has no ack, or has no reference of its own" {
  (row, answer_rows, is_suggested) = each<(Text, Str, Bool)>(
    (acked_write(1, "a", 1, 1, "Lab,R1"), "", true),
    (acked_write(1, "a", 1, 1, "Pharmacy,R2"), "", true),
    (acked_write(1, "a", 1, 1, "Lab,R1"), "a,1,1,,yes\n", false),
    (write(1, "a", 1, 1, "Lab,R1"), "", false),
    (acked_write(1, "a", 1, 1, "Lab,"), "", false),
    (acked_write(1, "a", 1, 1, "Lab,R2"), "", false),
  )
  lines = [
    promote(0, "a", 1, 0) + row + demote(2, "a", 1),
    promote(9, "b", 2, 1) + write(10, "b", 2, 2, "Lab,R2"),
  ]
  expect suggestions(overview_after(lines, answer_rows)).size == if is_suggested { 1 } else { 0 }
}

test "ten lookups settle the 570 writes that a crash left undetermined" {
  kept = each(0, 1, 284, 285, 286, 400, 569, 570)
  var log = promote(0, "a", 1, 0), answer_rows = ""
  for seq in 1..=570 { log += acked_write(1, "a", 1, seq, "Lab,R{seq}") }
  log += demote(2, "a", 1) + promote(9, "b", 2, 570)
  for _ in 0..10 {
    next = suggestions(overview_after([log], answer_rows)).first() else break
    seq = next.words().get(1)?.trim_prefix("#").to_int() else panic("it names a write")
    answer_rows += "a,1,{seq},{if seq <= kept { "yes" } else { "no" }},\n"
  }

  expect overview_after([log], answer_rows)[1]
    == "Acknowledged writes: 570 ({570 - kept} stranded, 0 undetermined, {kept} surviving)"
}
