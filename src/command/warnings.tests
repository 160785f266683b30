// The survivor, the warnings and the exit code that they bring.
import server/scenarios { run_command, write_file }
import ../main { lines_under, run_on, with_tool }
import ../samples { acked_write, at, demote, log_of, promote, replicated, write }
import ./expected { Leadership, Report, unconfirmed }
import ./nights { a_writes }

test "the exit code is 0 if every write survived" with scenarios {
  with_tool(() => {
    expect run_on([promote(0, "a", 1, 0), acked_write(1, "a", 1, 1)]).exit_code == 0
  })
}

test "a hole in a log gets a warning, and the exit code 1" with scenarios {
  with_tool(() => {
    ran = run_on([promote(0, "a", 1, 0), acked_write(1, "a", 1, 3)])
    expect ran.exit_code == 1
    expect ran.stdout.contains("WARNINGS\n  a/1: no row shows 2 of its writes, starting with #1\n")
  })
}

test "a missing log leaves the survivor open, and every warning is printed" with scenarios {
  lines = [
    promote(0, "a", 1, 0) + acked_write(9, "a", 1, 1) + demote(10, "a", 1),
    replicated(5, "c", "a", 1, 1) + replicated(30, "c", "b", 2, 5) + promote(50, "c", 3, 7),
  ]
  with_tool(() => {
    expect run_on(lines).stdout.starts_with("Surviving branch: undetermined, b/2 or c/3 ")
    printed = run_on(lines, "--survivor a/1").stdout
    expect printed.contains("possible: a leader's log is missing or incomplete")
    expect printed.split_text("\n\n").get(1) == """
      WARNINGS
        a/1: a confirmation is 4s early, so the clocks differ more than stated
        a/1: it's the stated survivor, but the logs point to another branch
        b/2: its leader's log is missing, so its writes and overlaps can't be listed
        c/3: it starts after #7, which no log shows being written by then
        c/3: its log stops while it's leading, so later writes may be missing
      """
  })
}

test "a leader that only a confirmation names is listed as unknown" with scenarios {
  lines = [
    a_writes(["Pharmacy,RX-1"]) + acked_write(70, "a", 1, 103, "Lab,L-3") + demote(80, "a", 1),
    replicated(55, "c", "a", 1, 101) + replicated(200, "c", "b", 2, 105),
    promote(300, "c", 3, 107) + acked_write(310, "c", 3, 108, "Lab,L-8"),
  ]
  report = Report {
    leadership: Leadership {
      survivor: "c/3 (as stated by --survivor)",
      no_leader: "0 certain, 1 possible",
      branches: [
        "a/1     {at(0)}  {at(80)} (demoted)   #100, from before its log begins",
        "b/2     unknown                   unknown                              unknown",
        "c/3     {at(300)}  {at(310)} (or later)  #107, last known to hold b/2 #105",
      ],
      periods: [
        "{at(80)} to {at(300)} (220s)  no leader  possible: a leader's log is missing or incomplete",
      ],
    },
    totals: "3 (0 stranded, 2 undetermined, 1 surviving)",
    warnings: [
      "a/1: a confirmation is 5s early, so the clocks differ more than stated",
      "a/1: no row shows 1 of its writes, starting with #102",
      "b/2: its leader's log is missing, so its writes and overlaps can't be listed",
      "c/3: it starts after #107, which no log shows being written by then",
    ],
    undetermined: [
      "Lab: 1 write",
      "  a/1 #103  {at(70)}  L-3  {unconfirmed}",
      "Pharmacy: 1 write",
      "  a/1 #101  {at(60)}  RX-1  {unconfirmed}",
    ],
    surviving: ["Lab: 1 write", "  c/3 #108  {at(310)}  L-8"],
  }

  with_tool(() => { expect run_on(lines, "--survivor c/3") == report.in_full() })
}

test "a stated survivor's write is undetermined if no server still holds it" with scenarios {
  lines = [
    a_writes(["Pharmacy,RX-1", "Pharmacy,RX-2"]) + demote(80, "a", 1),
    replicated(200, "a", "b", 2, 102),
    replicated(61, "b", "a", 1, 101) + promote(120, "b", 2, 101),
    acked_write(180, "b", 2, 102, "Lab,L-1"),
    replicated(61, "c", "a", 1, 101),
  ]
  not_held = "no server is known to still hold the surviving branch as far as this number"
  report = Report {
    leadership: Leadership {
      survivor: "a/1 (as stated by --survivor)",
      no_leader: "1 certain, 0 possible",
      branches: [
        "a/1     {at(0)}  {at(80)} (demoted)   #100, from before its log begins",
        "b/2     {at(120)}  {at(180)} (or later)  a/1 #101",
      ],
      periods: ["{at(80)} to {at(120)} (40s)  no leader  certain"],
    },
    totals: "3 (1 stranded, 1 undetermined, 1 surviving)",
    warnings: [
      "a/1: it's the stated survivor, but the logs point to another branch",
      "b/2: its log stops while it's leading, so later writes may be missing",
    ],
    stranded: ["Lab: 1 write", "  b/2 #102  {at(180)}  L-1"],
    undetermined: ["Pharmacy: 1 write", "  a/1 #102  {at(70)}  RX-2  {not_held}"],
    surviving: ["Pharmacy: 1 write", "  a/1 #101  {at(60)}  RX-1"],
  }

  with_tool(() => { expect run_on(lines, "--survivor a/1") == report.in_full() })
}

test "--survivor decides between two leaders" with scenarios {
  lines = [
    promote(0, "a", 1, 0) + acked_write(1, "a", 1, 1) + acked_write(20, "a", 1, 2),
    replicated(1, "b", "a", 1, 1) + promote(10, "b", 1, 1) + acked_write(20, "b", 1, 2),
  ]
  with_tool(() => {
    expect run_on(lines).stdout.starts_with("""
      Surviving branch: undetermined, a/1 or b/1 (name it with --survivor)
      Acknowledged writes: 3 (0 stranded, 2 undetermined, 1 surviving)
      """)
    expect run_on(lines, "--survivor b/1").stdout.starts_with("""
      Surviving branch: b/1 (as stated by --survivor)
      Acknowledged writes: 3 (1 stranded, 0 undetermined, 2 surviving)
      """)
  })
}

test "a night that ends with nobody in charge gets a warning, unless the survivor is stated"
    with scenarios {
  lines = [
    promote(0, "a", 1, 100) + acked_write(60, "a", 1, 101, "Pharmacy,RX-1"),
    replicated(61, "b", "a", 1, 101),
    acked_write(120, "a", 1, 102, "Pharmacy,RX-2") + demote(180, "a", 1),
  ]
  with_tool(() => {
    ran = run_on(lines)
    expect ran.exit_code == 1
    expect lines_under("WARNINGS", ran.stdout)
      == ["  a/1: nobody leads when the logs end, so its writes may yet be lost"]

    write_file("log.csv", log_of(lines).replace("\n", "\r\n"))
    told = run_command("--clock-uncertainty 2s --survivor a/1 log.csv")
    expect told.exit_code == 0 and not told.stdout.contains("WARNINGS")
    for printed in [ran.stdout, told.stdout] {
      expect lines_under("SURVIVING", printed) == [
        "Pharmacy: 2 writes",
        "  a/1 #101  2027-01-06T01:01:00.000Z  RX-1",
        "  a/1 #102  2027-01-06T01:02:00.000Z  RX-2",
      ]
    }
  })
}

test "a crash may have lost an ack, which matters if the write didn't survive" with scenarios {
  until_crash = promote(0, "a", 1, 100)
    + acked_write(60, "a", 1, 101, "Pharmacy,RX-1")
    + replicated(61, "b", "a", 1, 101)
    + write(120, "a", 1, 102, "Pharmacy,RX-2")
  with_tool(() => {
    lost = run_on([until_crash, promote(240, "b", 2, 101), replicated(600, "a", "b", 2, 101)])
    expect lost.exit_code == 1
    expect lines_under("WARNINGS", lost.stdout) == [
      "  a/1: it logged no demotion, so a crash may have lost the ack for 1 write not known to survive",
    ]
    expect lines_under("NOT ACKNOWLEDGED", lost.stdout)
      == ["Pharmacy: 1 write", "  a/1 #102  2027-01-06T01:02:00.000Z  RX-2  stranded"]

    exported = run_command("--clock-uncertainty 2s --csv log.csv")
    expect exported.exit_code == 1
    expect lines_under("WARNINGS", exported.stderr) == lines_under("WARNINGS", lost.stdout)

    kept = run_on([
      until_crash,
      replicated(121, "b", "a", 1, 102) + promote(240, "b", 2, 102),
      replicated(600, "a", "b", 2, 102),
    ])
    expect kept.exit_code == 0 and not kept.stdout.contains("WARNINGS")
    expect lines_under("NOT ACKNOWLEDGED", kept.stdout)
      == ["Pharmacy: 1 write", "  a/1 #102  2027-01-06T01:02:00.000Z  RX-2  surviving"]
  })
}

test "stranded and undetermined writes with no ack are counted, unless a demotion follows"
    with scenarios {
  lines = [
    promote(0, "a", 1, 0) + write(1, "a", 1, 1) + write(2, "a", 1, 2) + write(3, "a", 1, 3),
    replicated(1, "b", "a", 1, 1) + promote(9, "b", 2, 2),
  ]
  with_tool(() => {
    expect lines_under("WARNINGS", run_on(lines, "--survivor b/2").stdout) == [
      "  a/1: it logged no demotion, so a crash may have lost the ack for 2 writes not known to survive",
      "  a/1: its log stops while it's leading, so later writes may be missing",
    ]
    expect run_on(lines + [demote(4, "a", 1)]).exit_code == 0
  })
}
