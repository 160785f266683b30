const header = "time,server,event,term,seq,source,department,reference\n"

fn read_all(text: Str) -> List<Row> {
  var found = List<Row>()
  each_row(text, row => found.push(row))
  found
}

test "each kind of row is read" {
  found = read_all("""
    {header}1970-01-01T00:00:01Z,a,promote,7,100,,,
    1970-01-01T00:00:02Z,a,write,7,101,,"Lab, north",L-1
    1970-01-01T00:00:03Z, a ,ack,7,101,,,
    1970-01-01T01:00:04+01:00,b,replicated,7,101,a,,
    1970-01-01T00:00:05Z,a,demote,7,,,,

    """)
  sender = Sender { department: "Lab, north", reference: "L-1" }
  expect found.map(row => row.event)
    == [:promote(100), :write(101, sender), :ack(101), :replicated(101), :demote]
  expect found.map(row => row.time.seconds()) == [1, 2, 3, 4, 5]
  expect found.map(row => row.server) == ["a", "a", "a", "b", "a"]
  expect found.all(row => "{row.branch}" == "a/7")
}

test "columns come in any order, and a spreadsheet's mark and line ends are accepted" {
  found = read_all(
    "\u{feff}server,time,event,term,seq,source,department,reference\r\n"
      + "a,1970-01-01T00:00:01Z,demote,7,,,,\r\n"
  )
  expect found.map(row => row.server) == ["a"]
}

test "a bad cell is refused with its line" {
  (cells, problem) = each(
    (",promote,1,0,,,", "server is empty"),
    ("a\u{1b},promote,1,0,,,", "server has a control character"),
    ("a,elect,1,0,,,", "event must be promote, demote, write, ack or replicated"),
    ("a,promote,1,-1,,,", "seq must be a whole number from 0 to 9223372036854775807"),
    ("a,ack,9223372036854775808,1,,,", "term must be a whole number from 0 to 9223372036854775807"),
    ("a,write,1,1,,,", "department is empty"),
    ("a,replicated,1,1,,,", "source is empty"),
    ("a,demote,1,5,,,", "seq must be empty when the event is demote"),
  )
  _ = read_all("{header}2027-01-06T02:10:00Z,{cells}\n") catch e {
    expect e == BadRow { line: 2, problem }
    return
  }

  expect false
}

test "a time with no zone, and a row that's cut short, are refused" {
  expect read_all("{header}2027-01-06T02:10:00,a,demote,1,,,,\n") fails BadRow { line: 2, .. }
  expect read_all("{header}2027-01-06T02:10:00Z,a,ack,1,1\n") fails BadRow { line: 2, .. }
}

test "a stray quote can't swallow the rows after it" {
  (opened, ack) = (`2027-01-06T02:10:00Z,a,write,1,1,,Lab,"R1`, "2027-01-06T02:10:00Z,a,ack,1,1,,,")
  expect read_all("{header}{opened}\n{ack}{each("", `"`)}\n") fails BadRow { .. }
  expect read_all(`"` + header) fails BadRow { line: 1, .. }
}

test "a missing header, a missing column and an extra column are refused" {
  text = each("", "time,server\n", "patient,{header}")
  expect read_all(text) fails BadRow { line: 1, .. }
}

test "an empty file lacks a header, and isn't called truncated" {
  problem = "the header must have just these columns: {header.trim()}"
  _ = read_all(each("", "\u{feff}")) catch e {
    expect e == BadRow { line: 1, problem }
    return
  }

  expect false
}

test "ditto marks are refused in any column, wherever that column is" {
  first_column = each(0..8)
  marked = each(0..8)
  line_end = each("\n", "\r\n")
  var text = (columns[first_column..] + columns[..first_column]).join(",") + line_end
  for seq in 1..=2 {
    var cells: List<Text> = ["2027-01-06T02:10:00Z", "a", "write", "1", "{seq}", "", "Lab", "R1"]
    cells[marked] = `"`
    text += (cells[first_column..] + cells[..first_column]).join(",") + line_end
  }

  expect read_all(text) fails BadRow { line: 2, .. }
}

test "a line break that hides no row is trimmed from the end of a cell, like a space" {
  found = read_all("{header}2027-01-06T02:10:00Z,a,write,1,1,,\"Lab, north\n\",\"\r\nR1\"\n")
  expect found.map(row => row.event)
    == [:write(1, Sender { department: "Lab, north", reference: "R1" })]
}
