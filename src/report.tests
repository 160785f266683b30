import ./audit
import ./samples { ack, demote, history_of, promote, replicated, write }

type Department = lab | pharmacy

table Reference | text: Str {
  blank         | ""
  first         | "R1"
  second        | "=R2"  // The CSV quotes a row that has this.
}

data Sent { status: Status, department: Department, reference: Reference, is_acknowledged: Bool }

// A night in which these writes are numbered from 1, and each ends with its status. The surviving
// ones have to come first, and the stranded ones last.
fn audit_of(writes: [Sent]) -> Audit {
  var log = promote(0, "a", 1, 0)
  for at, sent in writes {
    log += write(1, "a", 1, at + 1, "{sent.department.name},{sent.reference.text}")
    if sent.is_acknowledged { log += ack(1, "a", 1, at + 1) }
  }

  log += demote(2, "a", 1)
  log += replicated(2, "b", "a", 1, writes.count(sent => sent.status is :surviving))
  log += promote(9, "b", 2, writes.count(sent => sent.status is not :stranded))
  audit.examine(history_of([log]), samples.uncertainty)
}

test "a write is marked just if its department may be told to resend its reference twice" (
  drawn: List<Sent>,
) {
  writes = drawn.sorted_by(sent => -Int(sent.status))
  to_resend = writes.filter(sent => sent.is_acknowledged and sent.status is not :surviving)
  found = audit_of(writes)
  (printed, exported) = (text(found), csv.rows(spreadsheet(found), ','))
  for at, sent in writes {
    line = printed.lines().first_where(it => it.starts_with("  a/1 #{at + 1} "))
      else panic("the report lists every write")
    notes = line.words().list()[if sent.reference is :blank { 3 } else { 4 }..].join(" ")
    expect exported.filter(cells => cells[5] == "{at + 1}").map(cells => cells[7])
      == if sent.is_acknowledged { [notes] } else { [] }

    count = to_resend.count(
      other => (other.department, other.reference) == (sent.department, sent.reference)
    )
    note = "check first: {count} stranded or undetermined writes share this reference"
    if to_resend.has(sent) and sent.reference is not :blank and count >= 2 {
      expect notes == note or notes.ends_with("; {note}")
    } else {
      expect not notes.contains("share this reference")
    }
  }
}

// `width` is in columns of a terminal.
table Letter | text: Str | width: Int {
  ascii      | "x"       | 1
  accented   | "ö"       | 1
  wide       | "薬"      | 2
}

table Length | characters: Int {
  empty      | 0
  short      | 3
  at_limit   | 64
  past_limit | 65
  huge       | 5000
}

data Sized { letter: Letter, length: Length, has_note: Bool }

fn Sized.width(self) -> Int { @letter.width * @length.characters }

test "notes line up after the widest reference of up to 64 characters" (drawn: List<Sized>) {
  var log = promote(0, "a", 1, 1000), expected = List<Text>()
  for at, sized in drawn {
    reference = sized.letter.text.repeat(sized.length.characters)
    log += write(1, "a", 1, 1001 + at, "Lab,{reference}")
    if not sized.has_note { log += ack(1, "a", 1, 1001 + at) }

    // The writes with no ack have their verdict as a note, and a table of their own.
    aligned =
      drawn.filter(other => other.has_note == sized.has_note and other.length.characters <= 64)
    width = aligned.map(other => other.width()).max() else 0
    padding = " ".repeat(if aligned.has(sized) { width - sized.width() } else { 0 })
    note = if sized.has_note { "surviving" } else { "" }
    expected.push("  a/1 #{1001 + at}  {samples.at(1)}  {reference}{padding}  {note}".trim_end())
  }

  printed = text(audit.examine(history_of([log]), samples.uncertainty))
  listed = printed.lines().filter(line => line.starts_with("  a/1 #")).map(line => copy line)
  expect listed.sorted() == expected
}
