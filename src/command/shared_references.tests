// Writes that share a department and reference: the notes to check first, and then replies that
// could be about any of them.
import csv
import server/scenarios { CommandResult }
import ../main { lines_under, refusal, run_on, with_tool }
import ../samples {
  acked_write, at, demote, mixed_header, number_header, promote, reference_header, replicated,
  write,
}
import ./expected { Leadership, Report, unconfirmed }
import ./nights { a_writes, b_takes_over, handover }

const shared_by_two = "check first: 2 stranded or undetermined writes share this reference"
const shared_with_no_ack = "check first: a write with no ack shares this reference"

test "a reference that's stranded twice is marked both times" with scenarios {
  lines = [
    a_writes(["Pharmacy,RX-1"]) + demote(120, "a", 1),
    b_takes_over(100) + acked_write(240, "b", 2, 101, "Pharmacy,RX-1") + demote(300, "b", 2),
    replicated(1, "c", "a", 1, 100) + promote(360, "c", 3, 100),
  ]
  with_tool(() => {
    ran = run_on(lines)
    expect ran.exit_code == 1
    expect lines_under("STRANDED", ran.stdout) == [
      "Pharmacy: 2 writes",
      "  a/1 #101  {at(60)}  RX-1  {shared_by_two}",
      "  b/2 #101  {at(240)}  RX-1  {shared_by_two}",
    ]
  })
}

test "--csv marks a shared reference too, after any other note" with scenarios {
  senders = ["Pharmacy,RX-1", "Pharmacy,RX-1", "Lab,RX-1", "Lab,", "Lab,", "Lab,RX-1"]
  lines = [a_writes(senders, without_ack: [106]), demote(120, "a", 1), b_takes_over(101)]
  with_tool(() => {
    ran = run_on(lines, "--csv")
    expect ran.exit_code == 1
    expect ran.stdout.lines()[1..] == [
      `"undetermined","Pharmacy","RX-1","a","1","101",`
        + "\"{at(60)}\",\"{unconfirmed}; {shared_by_two}\"",
      "stranded,Pharmacy,RX-1,a,1,102,{at(70)},{shared_by_two}",
      "stranded,Lab,RX-1,a,1,103,{at(80)},{shared_with_no_ack}",
      "stranded,Lab,,a,1,104,{at(90)},",
      "stranded,Lab,,a,1,105,{at(100)},",
    ]
  })
}

test "a shared reference's note stays in its cell, even if an earlier note has a comma"
    with scenarios {
  lines = [
    promote(0, "a", 1, 0)
      + acked_write(1, "a", 1, 1, "Lab,R1")
      + acked_write(1, "a", 1, 2, "Lab,R1"),
    demote(2, "a", 1) + promote(9, `"b,c"`, 2, 0) + write(10, `"b,c"`, 2, 1, "Lab,R1"),
  ]
  note = "check first: the same reference survives as b,c/2 #1; {shared_by_two}"
  with_tool(() => {
    expect csv.rows(run_on(lines, "--csv").stdout, ',')[1][7..] == [note]
    expect csv.rows(run_on(lines, "--csv", "{number_header}a,1,1,no,\n").stdout, ',')[1][7..]
      == [note, "no", ""]
  })
}

test "a resent write still counts toward a shared reference, and its notes keep their order"
    with scenarios {
  lines = [
    promote(0, "a", 1, 0)
      + acked_write(1, "a", 1, 1, "Lab,R1")
      + acked_write(1, "a", 1, 2, "Lab,R1"),
    acked_write(1, "a", 1, 3, "Lab,R1") + demote(2, "a", 1) + promote(9, "b", 2, 2),
  ]
  survives = "check first: the same reference survives as a/1 #1"
  with_tool(() => {
    printed = run_on(lines, answers: "{number_header}a,1,1,yes,\na,1,2,,yes\n").stdout
    expect printed.lines()[2]
      == "Still to do: 1 to resend, 0 to look up, 1 to check for a duplicate"
    expect lines_under("UNDETERMINED", printed) == []
    expect lines_under("STRANDED", printed)[1].ends_with("R1  {survives}; {shared_by_two}")
    expect lines_under("RESENT", printed)[1].cut_text("R1  ").1
      == [
        "undetermined",
        unconfirmed,
        "already resent: check for a duplicate",
        survives,
        shared_by_two,
      ].join("; ")
  })
}

test "a retry is marked if its first try has no ack and was resent" with scenarios {
  writes = a_writes(["Pharmacy,RX-1", "Pharmacy,RX-1", "Lab,RX-1"], without_ack: [101])
  night = handover(writes, base: 100)
  with_tool(() => {
    expect run_on(night.lines, answers: "{number_header}a,1,101,,yes\n")
      == Report {
        leadership: night.leadership,
        totals: "3 (2 stranded, 0 undetermined, 1 surviving)",
        to_do: "2 to resend, 0 to look up, 0 to check for a duplicate",
        stranded: [
          "Lab: 1 write",
          "  a/1 #103  {at(80)}  RX-1",
          "Pharmacy: 1 write",
          "  a/1 #102  {at(70)}  RX-1  {shared_with_no_ack}",
        ],
        surviving: ["Admissions: 1 write", "  b/2 #101  {at(240)}  ADM-1"],
        unacknowledged: [
          "Pharmacy: 1 write",
          "  a/1 #101  {at(60)}  RX-1  stranded; already resent",
        ],
      }.in_full()
  })
}

test "each retry is marked if its first try has no ack and may be in the database" with scenarios {
  senders = ["Pharmacy,RX-1", "Pharmacy,RX-1", "Pharmacy,RX-1", "Lab,", "Lab,"]
  night = handover(a_writes(senders, without_ack: [101, 104]), base: 101)
  with_tool(() => {
    expect run_on(night.lines)
      == Report {
        leadership: night.leadership,
        totals: "4 (3 stranded, 0 undetermined, 1 surviving)",
        stranded: [
          "Lab: 1 write",
          "  a/1 #105  {at(100)}",
          "Pharmacy: 2 writes",
          "  a/1 #102  {at(70)}  RX-1  {shared_by_two}; {shared_with_no_ack}",
          "  a/1 #103  {at(80)}  RX-1  {shared_by_two}; {shared_with_no_ack}",
        ],
        surviving: ["Admissions: 1 write", "  b/2 #102  {at(240)}  ADM-1"],
        unacknowledged: [
          "Lab: 1 write",
          "  a/1 #104  {at(90)}    stranded",
          "Pharmacy: 1 write",
          "  a/1 #101  {at(60)}  RX-1  undetermined; {unconfirmed}",
        ],
      }.in_full()
  })
}

test "the note about a write with no ack goes by settled verdicts, and stays on a resent write"
    with scenarios {
  lines = [
    promote(0, "a", 1, 0) + write(1, "a", 1, 1, "Lab,R1") + acked_write(1, "a", 1, 2, "Lab,R1"),
    demote(2, "a", 1) + promote(9, "b", 2, 2),
  ]
  (answer_rows, note) = each<(Str, Text)>(
    ("a,1,1,no,\n", "settled by lookup; {shared_with_no_ack}"),
    ("a,1,2,no,yes\n", "settled by lookup; already resent; {shared_with_no_ack}"),
    ("a,1,1,yes,\n", "{unconfirmed}; check first: the same reference survives as a/1 #1"),
    ("a,1,2,yes,\n", "settled by lookup"),
  )
  with_tool(() => {
    expect csv.rows(run_on(lines, "--csv", number_header + answer_rows).stdout, ',')[1][7] == note
  })
}

test "a write may have all three notes, and one with no ack has only the first" with scenarios {
  lines = [
    a_writes(["Pharmacy,RX-1"; 3], without_ack: [101]) + demote(90, "a", 1),
    replicated(1, "b", "a", 1, 100) + promote(120, "b", 2, 100),
    acked_write(180, "b", 2, 101, "Pharmacy,RX-1"),
  ]
  survives = "check first: the same reference survives as b/2 #101"
  all_three = "{survives}; {shared_by_two}; {shared_with_no_ack}"
  report = Report {
    leadership: Leadership {
      survivor: "b/2",
      no_leader: "1 certain, 0 possible",
      branches: [
        "a/1     {at(0)}  {at(90)} (demoted)   #100, from before its log begins",
        "b/2     {at(120)}  {at(180)} (or later)  a/1 #100",
      ],
      periods: ["{at(90)} to {at(120)} (30s)  no leader  certain"],
    },
    totals: "3 (2 stranded, 0 undetermined, 1 surviving)",
    to_do: "1 to resend, 0 to look up, 0 to check for a duplicate",
    stranded: ["Pharmacy: 1 write", "  a/1 #102  {at(70)}  RX-1  {all_three}"],
    resent: [
      "Pharmacy: 1 write",
      "  a/1 #103  {at(80)}  RX-1  stranded; already resent; {all_three}",
    ],
    surviving: ["Pharmacy: 1 write", "  b/2 #101  {at(180)}  RX-1"],
    unacknowledged: ["Pharmacy: 1 write", "  a/1 #101  {at(60)}  RX-1  stranded; {survives}"],
  }

  with_tool(() => {
    expect run_on(lines, answers: "{number_header}a,1,103,,yes\n") == report.in_full()
  })
}

// Pharmacy's RX-1 is on two undetermined writes, and its RX-4 on two stranded ones.
const two_reused_references = handover(
  a_writes(
    [
      "Pharmacy,RX-1", "Pharmacy,RX-1", "Radiology,IMG-3", "Pharmacy,RX-4", "Lab,L-5",
      "Pharmacy,RX-4",
    ],
    without_ack: [106],
  ),
  base: 103,
)

test "an empty reply or a yes about a shared reference answers for each of its writes"
    with scenarios {
  (replies, numbered) = each(
    ("Pharmacy,RX-1,,\n", ""),
    ("Pharmacy,RX-1,yes,\nRadiology,IMG-3,yes,\n", "a,1,101,yes,\na,1,102,yes,\na,1,103,yes,\n"),
  )
  (lines, options) = (two_reused_references.lines, each("", "--csv"))
  with_tool(() => {
    ran = run_on(lines, options, reference_header + replies)
    expect ran.exit_code == 1
    expect ran == run_on(lines, options, number_header + numbered)
  })
}

const several = "several writes have this department and reference, and a yes for them all"
const name_the_one = "in place of this row, name the one that was found by its server, term and seq"

test "a yes for a reference that two undetermined writes share is refused" with scenarios {
  lines = [
    a_writes(["Pharmacy,RX-1", "Pharmacy,RX-1"]) + demote(90, "a", 1),
    replicated(1, "b", "a", 1, 100) + promote(120, "b", 2, 102),
  ]
  with_tool(() => {
    expect run_on(lines, answers: "{reference_header}Pharmacy,RX-1,yes,\n")
      == refusal("answers.csv:2: {several} could hide a lost one; {name_the_one}")
  })
}

test "a yes for a shared reference is refused unless each of its writes survives" with scenarios {
  (replies, message) = each<(Str, Text)>(
    (",,,Pharmacy,RX-1,yes,\n", "2: {several} could hide a lost one"),
    (",,,Pharmacy,RX-1,,\n,,,Pharmacy,RX-1,yes,\n", "3: {several} could hide a lost one"),
    (",,,Pharmacy,RX-1,yes,\na,1,101,,,yes,\n", "2: {several} could hide a lost one"),
    (",,,Pharmacy,RX-4,yes,\n", "2: {several} contradicts the logs"),
    (",,,Pharmacy,RX-1,yes,\na,1,102,,,no,\n", "2: {several} could hide a lost one"),
    (
      ",,,Pharmacy,RX-1,yes,\na,1,101,,,yes,\na,1,102,,,no,\n",
      "2: {several} contradicts the answer on line 4",
    ),
    ("a,1,101,,,no,\n,,,Pharmacy,RX-1,yes,\n", "3: {several} contradicts the answer on line 2"),
  )
  with_tool(() => {
    expect run_on(two_reused_references.lines, answers: mixed_header + replies)
      == refusal("answers.csv:{message}; {name_the_one}")
  })
}

fn refusal_as_shared(line: Int) -> CommandResult {
  problem = "several writes have this department and reference, so a no or a resent can't say which"
  advice = "name the write by its server, term and seq"
  refusal("answers.csv:{line}: {problem}; {advice}")
}

test "a resent for a reference that two stranded writes share is refused" with scenarios {
  night = handover(a_writes(["Pharmacy,RX-1", "Pharmacy,RX-1"]), base: 100)
  with_tool(() => {
    expect run_on(night.lines, answers: "{reference_header}Pharmacy,RX-1,,yes\n")
      == refusal_as_shared(2)
  })
}

test "a no for a reference that its resent copy shares is refused" with scenarios {
  lines = [
    a_writes(["Lab,L-1"]),
    promote(120, "b", 2, 100) + acked_write(600, "b", 2, 101, "Lab,L-1"),
    acked_write(660, "b", 2, 102, "Pharmacy,RX-9"),
  ]
  with_tool(() => {
    expect run_on(lines, answers: "{reference_header}Pharmacy,RX-9,,\nLab,L-1,no,\n")
      == refusal_as_shared(3)
  })
}

test "a no or a resent for a shared reference is refused, whatever else is answered"
    with scenarios {
  (replies, line) = each(
    ("Pharmacy,RX-4,,yes\n", 2),  // The other RX-4 has no ack.
    ("Pharmacy,RX-4,yes,yes\n", 2),
    ("Pharmacy,RX-1,,\nPharmacy,RX-1,No,YES\n", 3),
    ("Pharmacy,RX-1,no,\nPharmacy,RX-1,yes,\n", 2),
    ("Radiology,IMG-3,yes,\nPharmacy,RX-1,yes,\nPharmacy,RX-1,yes,yes\n", 4),
  )
  with_tool(() => {
    expect run_on(two_reused_references.lines, each("", "--csv"), reference_header + replies)
      == refusal_as_shared(line)
  })
}
