import ./samples { acked_write, history_of, promote, write }

const header = "server,term,seq,found,resent\n"

// Branches 0, 1 and 2 are a/1, 01/1 and 'a/1.
fn night() -> History {
  history_of([
    promote(0, "a", 1, 0) + acked_write(1, "a", 1, 1) + write(2, "a", 1, 2),
    promote(0, "01", 1, 400_638_133_392) + acked_write(1, "01", 1, 400_638_133_393),
    promote(0, "'a", 1, 0) + acked_write(1, "'a", 1, 1),
  ])
}

fn refusal(text: Str) -> BadRow? {
  logged = night()
  _ = parse(text, logged) catch e { return e }
  none
}

test "a file may have just a header" { expect parse(header, night()).is_empty() }

test "rows add up in any order and any letter case, and may name a write with no ack" {
  lines: List<Text> = ["a,1,2,,YES\n", " a , 1 , 2 , No ,\n", "a,1,2,,\n", "a,1,2,no,yes\n"]
  first = each(0..4)
  given = parse(header + (lines[first..] + lines[..first]).join(""), night())
  expect given.map((position, answer) => (position, answer.lookup?.is_found, answer.is_resent))
    == [(Position { branch: 0, seq: 2 }, false, true)]
}

test "a saved sheet is read, without its other columns and the marks that --csv added" {
  given = parse(
    "\u{feff}resent,status,department,reference,server,term,seq,time,note,found\r\n"
      + "yes,stranded,Lab,'007,'01,1,'400638133393,06/01/2027,\"two\nlines\",\r\n"
      + ",,,,'a,1,1,,,Yes\r\n",
    night(),
  )
  expect given.into_list() == [
    (Position { branch: 1, seq: 400_638_133_393 }, Answer { is_resent: true }),
    (Position { branch: 2, seq: 1 }, Answer { lookup: Lookup { is_found: true, line: 4 } }),
  ]
}

test "a bad row is refused with its line" {
  (cells, problem) = each(
    (",,,,", "server is empty"),
    ("a\u{1b},1,1,,", "server has a control character"),
    ("a,one,1,,", "term must be a whole number from 0 to 9223372036854775807"),
    ("a,1,-1,,", "seq must be a whole number from 0 to 9223372036854775807"),
    ("a,1,1,maybe,", "found must be yes, no or empty"),
    ("a,1,1,,no", "resent must be yes or empty"),
    ("A,1,1,,", "no log shows this write"),
    ("a,2,1,,", "no log shows this write"),
    ("a,1,3,,", "no log shows this write"),
    ("a,1,2,no,", "this answer contradicts the one on line 2"),
  )
  expect refusal("{header}a,1,2,yes,\n{cells}\n") == BadRow { line: 3, problem }
}

test "a missing header, and a missing, repeated or further column, are refused" {
  text = each("", "server,term,seq,found\n", "found,{header}", "patient,{header}", ",{header}")
  expect refusal(text)?.line == 1
}

test "a row that's short of a cell or of its line end is refused" {
  expect refusal("{header}a,1,1,yes\n")?.line == 2
  expect refusal("{header}a,1,1,yes,")?.problem.contains("may be truncated") == true
}
