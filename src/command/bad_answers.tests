// Files of answers that are refused. Those about a shared reference are in shared_references.tests.
import server/scenarios
import ../main { refusal, refusal_as_truncated, run_on, with_tool }
import ../samples { mixed_header, number_header, reference_header }
import ./expected { broken_cell }
import ./nights

test "answers that are missing or cut short are refused as a log would be" with scenarios {
  with_tool(() => {
    lines = nights.five_undetermined_one_stranded.lines
    expect run_on(lines, "--answers x") == refusal("\"x\": no such file or folder")
    expect run_on(lines, answers: "{number_header}a,1,106,,")
      == refusal_as_truncated("answers.csv", 2)
  })
}

test "answers are refused by their file and line, with no report and no cell" with scenarios {
  (answer_rows, message) = each(
    ("a,1,104,yes,\na,1,102,no,\n", "3: this answer contradicts the one on line 2"),
    ("a,1,106,yes,\n", "2: this answer, or what follows from it, contradicts the logs"),
    ("b,2,103,yes,\n", "2: no log shows this write"),
    ("a,1,104,Jane Doe,\n", "2: found must be yes, no or empty"),
  )
  with_tool(() => {
    expect run_on(
      nights.five_undetermined_one_stranded.lines,
      each("", "--csv"),
      number_header + answer_rows,
    ) == refusal("answers.csv:{message}")
  })
}

test "replies are refused by their file and line, with no report and no cell" with scenarios {
  (replies, message) = each<(Text, Text)>(
    (
      "{reference_header}Lab,L-2,yes,\nLab,RX-4,,yes\n",
      "3: no log shows a write with this department and reference",
    ),
    ("{mixed_header},,,Lab,L-2,yes,\na,,,Pharmacy,RX-4,,yes\n", "3: term is empty"),
    (
      "{mixed_header}a,1,101,,,no,\n,,,Radiology,IMG-3,yes,\n",
      "3: this answer contradicts the one on line 2",
    ),
    (
      "seq,{reference_header},Lab,L-2,yes,\n",
      "1: the header must have these columns, and no others but those of --csv: "
        + "server,term,seq,found,resent or department,reference,found,resent",
    ),
  )
  with_tool(() => {
    expect run_on(nights.three_undetermined_three_stranded.lines, answers: replies)
      == refusal("answers.csv:{message}")
  })
}

test "a write with no reference can't be named by its department alone" with scenarios {
  problem = "a row needs a server, term and seq, or a department and reference"
  with_tool(() => {
    expect run_on(
      nights.blank_and_007_references.lines,
      answers: "{reference_header}Lab,L-2,yes,\nRadiology,,yes,\n",
    ) == refusal("answers.csv:3: {problem}")
  })
}

test "ditto marks in a column that's ignored can't hide an answer" with scenarios {
  replies = each(
    "department,reference,found,resent,note\nRadiology,IMG-1,yes,,\"\nPharmacy,RX-2,,yes,\"\n",
    "{mixed_header}a,1,101,\",,yes,\na,1,102,\",,,yes\n",
  )
  with_tool(() => {
    expect run_on(nights.one_undetermined_one_stranded.lines, answers: replies)
      == refusal("answers.csv:2: {broken_cell}")
  })
}
