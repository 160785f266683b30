// What --csv prints, and giving that sheet back as answers.
import csv
import server/scenarios
import ../main { run_on, with_tool }
import ../samples {
  acked_write, at, demote, mixed_header, number_header, promote, reference_header, replicated,
  write,
}
import ./expected { Report, unconfirmed }
import ./nights

test "--csv lists the acknowledged writes, and keeps the totals and warnings apart" with scenarios {
  lines = [
    promote(0, "a", 1, 0) + acked_write(1, "a", 1, 1, `"Lab, north",=1+1`),
    write(2, "a", 1, 3) + demote(3, "a", 1),
    promote(9, "b", 2, 0) + acked_write(10, "b", 2, 1, "Pharmacy,RX-1"),
  ]
  with_tool(() => {
    ran = run_on(lines, "--csv")
    expect ran.stdout.lines() == [
      "status,department,reference,server,term,seq,time,note",
      `"stranded","Lab, north","'=1+1","a","1","1","2027-01-06T01:00:01.000Z",""`,
      "surviving,Pharmacy,RX-1,b,2,1,2027-01-06T01:00:10.000Z,",
    ]
    expect ran.exit_code == 1
    expect ran.stderr.starts_with("Surviving branch: b/2\n") and ran.stderr.contains("WARNINGS")
  })
}

test "--csv keeps a spreadsheet from changing a name, a reference or a number" with scenarios {
  lines = [
    promote(0, "01", 1, 400_638_133_392),
    acked_write(1, "01", 1, 400_638_133_393, "Röntgen,007"),
    acked_write(1, "01", 1, 400_638_133_394, "3-4,1234567890123456"),
  ]
  with_tool(() => {
    printed = run_on(lines, "--csv").stdout
    expect printed.starts_with("\u{feff}status,")  // Without this mark, Excel garbles the ö.
    expect csv.rows(printed, ',')[1..].map(cells => cells[1..6].join(" "))
      == ["Röntgen '007 '01 1 '400638133393", "'3-4 '1234567890123456 '01 1 '400638133394"]
  })
}

test "--csv repeats just the answers that were given" with scenarios {
  answer_rows = "a,1,102,Yes,\na,1,104,no,\na,1,106,,yes\n"
  with_tool(() => {
    ran = run_on(nights.five_undetermined_one_stranded.lines, "--csv", number_header + answer_rows)
    expect ran.exit_code == 1
    expect ran.stdout == """
      \u{feff}status,department,reference,server,term,seq,time,note,found,resent
      surviving,Pharmacy,RX-1,a,1,101,2027-01-06T01:01:00.000Z,settled by lookup,,
      surviving,Lab,L-2,a,1,102,2027-01-06T01:01:10.000Z,settled by lookup,yes,
      undetermined,Pharmacy,RX-3,a,1,103,2027-01-06T01:01:20.000Z,{unconfirmed},,
      stranded,Lab,L-4,a,1,104,2027-01-06T01:01:30.000Z,settled by lookup,no,
      stranded,Pharmacy,RX-5,a,1,105,2027-01-06T01:01:40.000Z,settled by lookup,,
      stranded,Pharmacy,RX-6,a,1,106,2027-01-06T01:01:50.000Z,already resent,,yes
      surviving,Admissions,ADM-1,b,2,106,2027-01-06T01:04:00.000Z,,,

      """
    expect ran.stderr.lines()[2..4] == [
      "Still to do: 2 to resend, 1 to look up, 0 to check for a duplicate",
      "Look up next: a/1 #103 (Pharmacy, RX-3)",
    ]
  })
}

test "--csv repeats a reply, for just its own department's write" with scenarios {
  replies = """
    resent,reference,note,department,found
    yes,'007,by phone,Lab,
    ,RX-1,,Pharmacy,yes

    """
  with_tool(() => {
    ran = run_on(nights.blank_and_007_references.lines, "--csv", replies)
    expect ran.exit_code == 1
    expect ran.stdout == """
      \u{feff}status,department,reference,server,term,seq,time,note,found,resent
      surviving,Pharmacy,RX-1,a,1,101,2027-01-06T01:01:00.000Z,settled by lookup,yes,
      undetermined,Lab,L-2,a,1,102,2027-01-06T01:01:10.000Z,{unconfirmed},,
      undetermined,Radiology,,a,1,103,2027-01-06T01:01:20.000Z,{unconfirmed},,
      "stranded","Pharmacy","'007","a","1","104","2027-01-06T01:01:30.000Z","","",""
      surviving,Admissions,ADM-1,b,2,104,2027-01-06T01:04:00.000Z,,,
      "stranded","Lab","'007","a","1","105","2027-01-06T01:01:40.000Z","already resent","","yes"

      """
  })
}

test "a saved sheet that settles everything gives the exit code 0" with scenarios {
  night = nights.crash_after_six_writes
  sheet: List<Text> = [
    "\u{feff}status,department,reference,server,term,seq,time,note,resent,found",
    "undetermined,Lab,L-4,a,1,104,{at(90)},{unconfirmed},,",
    "undetermined,Pharmacy,RX-5,a,1,105,{at(100)},{unconfirmed},,Yes",
    "stranded,Pharmacy,RX-6,a,1,106,{at(110)},,YES,",
    ",,,a,1,107,,,yes,",
  ]
  with_tool(() => {
    expect run_on(night.lines, answers: sheet.join("\r\n") + "\r\n")
      == Report {
        exit_code: 0,
        leadership: night.leadership,
        totals: "7 (1 stranded, 0 undetermined, 6 surviving)",
        to_do: "0 to resend, 0 to look up, 0 to check for a duplicate",
        resent: ["Pharmacy: 1 write", "  a/1 #106  {at(110)}  RX-6  stranded; already resent"],
        surviving: [
          "Admissions: 1 write",
          "  b/2 #106  {at(240)}  ADM-1",
          "Lab: 2 writes",
          "  a/1 #102  {at(70)}  L-2  settled by lookup",
          "  a/1 #104  {at(90)}  L-4  settled by lookup",
          "Pharmacy: 3 writes",
          "  a/1 #101  {at(60)}  RX-1  settled by lookup",
          "  a/1 #103  {at(80)}  RX-3  settled by lookup",
          "  a/1 #105  {at(100)}  RX-5  settled by lookup",
        ],
        unacknowledged: ["Lab: 1 write", "  a/1 #107  {at(119)}  L-7  stranded; already resent"],
      }.in_full()
  })
}

test "a sheet can be fed back as it is, whatever marks its names and numbers need" with scenarios {
  server = each("01", "'01", "'a", "db-1", "=a", "a;=b", "true")
  lines = [
    promote(0, server, 1, 400_638_133_392) + acked_write(1, server, 1, 400_638_133_393),
    demote(2, server, 1) + promote(9, "b", 2, 0),
  ]
  with_tool(() => {
    sheet = run_on(lines, "--csv", number_header).stdout
    filled_in = sheet.replace(`"",""` + "\n", `"","yes"` + "\n")
    expect run_on(lines, answers: filled_in).exit_code == 0
  })
}

test "a department and reference can be copied from a sheet, whatever marks they need"
    with scenarios {
  name = each("007", "'007", "'R2", "'a", "=a", "'=a", "a;=b", "true", "3-4", "'")
  log = promote(0, "a", 1, 0)
    + acked_write(1, "a", 1, 1, "{name},{name}")
    + demote(2, "a", 1)
    + promote(9, "b", 2, 0)
  with_tool(() => {
    cells = csv.rows(run_on([log], "--csv").stdout, ',')[1]
    expect run_on([log], answers: "{reference_header}{cells[1]},{cells[2]},,yes\n").exit_code == 0
  })
}

test "a reply keeps a ' that --csv wouldn't add, but a server's name loses it" with scenarios {
  lines = [
    promote(0, "db-1", 1, 100) + acked_write(60, "db-1", 1, 101, "Lab,R2"),
    acked_write(70, "db-1", 1, 102, "Lab,'R2") + acked_write(80, "db-1", 1, 103, "Lab,007"),
    acked_write(90, "db-1", 1, 104, "Lab,L-4") + demote(100, "db-1", 1),
    replicated(1, "db-2", "db-1", 1, 100) + promote(120, "db-2", 2, 100),
  ]
  answers = "{mixed_header},,,Lab,'R2,,yes\n,,,Lab,'007,,yes\n'db-1,1,104,,,no,yes\n"
  with_tool(() => {
    ran = run_on(lines, "--csv", answers)
    expect ran.exit_code == 1
    expect ran.stdout == """
      \u{feff}status,department,reference,server,term,seq,time,note,found,resent
      stranded,Lab,R2,db-1,1,101,{at(60)},,,
      "stranded","Lab","''R2","db-1","1","102","{at(70)}","already resent","","yes"
      "stranded","Lab","'007","db-1","1","103","{at(80)}","already resent","","yes"
      stranded,Lab,L-4,db-1,1,104,{at(90)},already resent,no,yes

      """
  })
}
