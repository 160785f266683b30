import ./samples { acked_write, history_of, mixed_header, number_header, promote, write }

const unnamed = "a row needs a server, term and seq, or a department and reference"

// Branches 0, 1 and 2 are a/1, 01/1 and 'a/1.
fn night() -> History {
  history_of([
    promote(0, "a", 1, 0) + acked_write(1, "a", 1, 1) + write(2, "a", 1, 2, "Lab,R2"),
    promote(0, "01", 1, 400_638_133_392) + acked_write(1, "01", 1, 400_638_133_393),
    promote(0, "'a", 1, 0) + acked_write(1, "'a", 1, 1),
  ])
}

fn refusal(text: Str) -> BadRow? {
  logged = night()
  _ = parse(text, logged) catch e { return e }
  none
}

test "a file may have just a header" { expect parse(number_header, night()).is_empty() }

test "rows add up in any order and any letter case, and may name a write with no ack" {
  lines: List<Text> = ["a,1,2,,YES\n", " a , 1 , 2 , No ,\n", "a,1,2,,\n", "a,1,2,no,yes\n"]
  first = each(0..4)
  answers = parse(number_header + (lines[first..] + lines[..first]).join(""), night())
  expect answers.map((position, answer) => (position, answer.lookup?.is_found, answer.is_resent))
    == [(Position { branch: 0, seq: 2 }, false, true)]
}

test "a saved sheet is read, without its other columns and the marks that --csv added" {
  answers = parse(
    "\u{feff}resent,status,department,reference,server,term,seq,time,note,found\r\n"
      + "yes,stranded,Lab,'007,'01,1,'400638133393,06/01/2027,\"by phone, twice\",\r\n"
      + ",,,,'a,1,1,,,Yes\r\n",
    night(),
  )
  expect answers.into_list() == [
    (Position { branch: 1, seq: 400_638_133_393 }, Answer { is_resent: true }),
    (Position { branch: 2, seq: 1 }, Answer { lookup: Lookup { is_found: true, line: 3 } }),
  ]
}

test "a bad row is refused with its line" {
  (cells, problem) = each(
    (",,,,", unnamed),
    (",1,1,,", "server is empty"),
    ("a\u{1b},1,1,,", "server has a control character"),
    ("a,one,1,,", "term must be a whole number from 0 to 9223372036854775807"),
    ("a,1,-1,,", "seq must be a whole number from 0 to 9223372036854775807"),
    ("a,1,1,maybe,", "found must be yes, no or empty"),
    ("a,1,1,,no", "resent must be yes or empty"),
    ("A,1,1,,", "no log shows this write"),
    ("a,2,1,,", "no log shows this write"),
    ("a,1,3,,", "no log shows this write"),
    ("a,1,2,no,", "this answer contradicts the one on line 2"),
  )
  expect refusal("{number_header}a,1,2,yes,\n{cells}\n") == BadRow { line: 3, problem }
}

test "a missing header, and a missing, repeated or further column, are refused" {
  text = each(
    "",
    "server,term,seq,found\n",
    "found,{number_header}",
    "patient,{number_header}",
    ",{number_header}",
  )
  expect refusal(text)?.line == 1
}

test "a row that's short of a cell or of its line end is refused" {
  expect refusal("{number_header}a,1,1,yes\n")?.line == 2
  expect refusal("{number_header}a,1,1,yes,")?.problem.contains("may be truncated") == true
}

test "a header needs all of a write's number, or none of it and both department and reference" {
  names = [
    "server", "term", "seq", "department", "reference", "found", "resent", "note", "patient",
  ].filter(_ => each(false, true))
  numbers = names.count(name => name is "server" | "term" | "seq")
  can_name = numbers == 3 or (numbers == 0 and names.has("department") and names.has("reference"))
  is_good = can_name and names.has("found") and names.has("resent") and not names.has("patient")
  expect (refusal("{names.join(",")}\n") is none) == is_good
}

test "a bad row with a department and reference is refused with its line" {
  unknown = "no log shows a write with this department and reference"
  (cells, problem) = each(
    (",,,Lab,,yes,", unnamed),  // The logs do have writes from Lab with no reference.
    (",,, ,R2,yes,", unnamed),
    ("a,,,Lab,R2,,", "term is empty"),
    ("a,1,,Lab,R2,,", "seq is empty"),
    (",1,,Lab,R2,,", "server is empty"),
    (",,2,Lab,R2,,", "server is empty"),
    ("a,1,3,Lab,R2,,", "no log shows this write"),
    (",,,lab,R2,,", unknown),
    (",,,Lab,r2,,", unknown),
    (",,,Lab,'R2,,", unknown),
    (",,,Lab,',,", unknown),
    (",,,Lab,R2\u{1b},,", "reference has a control character"),
    (",,,Lab,R2,maybe,", "found must be yes, no or empty"),
    (" , , ,Lab,R2,no,", "this answer contradicts the one on line 2"),
  )
  expect refusal("{mixed_header}a,1,2,,,yes,\n{cells}\n") == BadRow { line: 3, problem }
}

test "a row with no number is refused if the header lacks its department or reference" {
  text = each("department,{number_header}Lab,,,,yes,\n", "reference,{number_header}R2,,,,yes,\n")
  expect refusal(text) == BadRow { line: 2, problem: unnamed }
}

test "a numbered row's department and reference aren't looked at" {
  sender = each("Lab,R2", "Nobody,R9", ",", "\u{1b},\u{1b}")
  expect parse("{mixed_header}a,1,1,{sender},no,yes\n", night())
    == parse("{number_header}a,1,1,no,yes\n", night())
}

data Reply { seq: DrawnSeq, found: Bool?, is_resent: Bool, is_numbered: Bool }
type DrawnSeq = Int where 1 <= it <= 4

fn Reply.cells(self) -> Text {
  found = @found.map(is_found => if is_found { "yes" } else { "no" }) else ""
  "{found},{if @is_resent { "yes" } else { "" }}"
}

type Outcome = accepted(Answers) | refused(BadRow)

fn outcome(lines: [Text], logged: History) -> Outcome {
  :accepted(parse(mixed_header + lines.join(""), logged) catch e { return :refused(e) })
}

test "rows are read or refused alike, whichever way each names its write" (replies: List<Reply>) {
  senders = ["Lab,R1", "Pharmacy,R1", "Lab,007", "Lab,7"]
  logged = history_of([
    promote(0, "a", 1, 0) + acked_write(1, "a", 1, 1, senders[0]) + write(1, "a", 1, 2, senders[1]),
    acked_write(1, "a", 1, 3, senders[2]) + write(1, "a", 1, 4, senders[3]),
  ])
  numbered = replies.map(reply => "a,1,{reply.seq},,,{reply.cells()}\n")
  mixed = replies.map(reply => {
    name = if reply.is_numbered { "a,1,{reply.seq},," } else { ",,,{senders[reply.seq - 1]}" }
    "{name},{reply.cells()}\n"
  })

  expect outcome(mixed, logged) == outcome(numbered, logged)
}

table Pair | cells: Str {
  first    | "Lab,R1"
  second   | "Lab,R2"
  another  | "Pharmacy,R1"
}

// Write n is numbered n, on a/1 or b/1.
data Made { pair: Pair, is_on_a: Bool, is_acknowledged: Bool }

fn Made.server(self) -> Text {
  if @is_on_a { "a" } else { "b" }
}

fn history_of_two_branches(writes: [Made]) -> History {
  var log = promote(0, "a", 1, 0) + promote(0, "b", 1, 0)
  for at, made in writes {
    log += write(1, made.server(), 1, at + 1, made.pair.cells)
    if made.is_acknowledged { log += samples.ack(1, made.server(), 1, at + 1) }
  }

  history_of([log])
}

// Each reply is meant for one write, though its row may only give the department and reference.
test "a reply is refused, or reaches the write that it's about and settles no other" (
  writes: [Made; 4],
  replies: List<Reply>,
) {
  logged = history_of_two_branches(writes)
  var lines = List<Text>(), meant = Map<Int, Answer>()
  for reply in replies {
    made = writes[reply.seq - 1]
    name = if reply.is_numbered {
      "{made.server()},1,{reply.seq},,"
    } else {
      ",,,{made.pair.cells}"
    }

    row = "{name},{reply.cells()}\n"
    line = lines.size + 2
    is_vague = not reply.is_numbered and writes.count(other => other.pair == made.pair) > 1
    is_contradicted =
      reply.found is some(is_found) and meant.get(reply.seq)?.lookup?.is_found == not is_found
    if (if is_vague { reply.found == false or reply.is_resent } else { is_contradicted }) {
      expect outcome(lines + [row], logged) is :refused(BadRow { line: refused, .. })
        and refused == line
      continue
    }

    lines.push(row)
    lookup = reply.found.map(is_found => Lookup { is_found, line })
    for at, other in writes {
      edit answer = meant.get_or_insert(at + 1, Answer {})
      if is_vague and other.pair == made.pair {
        answer.shared_yes = answer.shared_yes else lookup
      } else if at + 1 == reply.seq {
        answer.lookup = answer.lookup else lookup
        answer.is_resent = answer.is_resent or reply.is_resent
      }
    }
  }

  answers = parse(mixed_header + lines.join(""), logged)
  for position, _ in logged.writes {
    expect (answers.get(position) else Answer {}) == (meant.get(position.seq) else Answer {})
  }
}

test "wherever two stray quotes fall, the file is refused by the line of the first" {
  names = ["status", "server", "term", "seq", "department", "reference", "found", "resent", "note"]
  first_column = each(0..names.size)  // Each column gets a turn at being the first and the last.
  (opened, closed) = each((1, 2), (1, 3), (2, 3))
  line_end = each("\n", "\r\n")
  logged = history_of_two_branches([Made { pair: :first, is_on_a: true, is_acknowledged: true }; 3])
  for opening in 0..names.size {
    for closing in 0..names.size {
      var sheet = (names[first_column..] + names[..first_column]).join(",") + line_end
      for seq in 1..=3 {
        var cells: List<Text> = ["", "a", "1", "{seq}", "", "", "", "yes", ""]
        if seq == opened { cells[opening] = `"` }
        if seq == closed { cells[closing] = `"` }
        sheet += (cells[first_column..] + cells[..first_column]).join(",") + line_end
      }

      expect parse(sheet, logged) fails BadRow { line, .. } and line == opened + 1
    }
  }
}

test "a line break is refused in any cell, by the line on which its row begins" {
  var cells: List<Text> = ["a", "1", "1", "Lab", "R2", "yes", "yes", "stranded", "02:00", "phoned"]
  edit broken = cells[each(0..cells.size)]
  line_break = each("\n", "\r\n", "\r")
  broken = `"` + each(line_break + broken, broken + line_break, broken + line_break + broken) + `"`
  sheet = "{mixed_header.trim()},status,time,note\n\na,1,2,,,,,,,\n{cells.join(",")}\n"
  expect refusal(sheet) is some(row) and row.line == 4 and row.problem.contains("line break")
}
