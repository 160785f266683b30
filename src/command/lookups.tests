// What answers by number settle, and what's left to do.
import server/scenarios
import ../main { run_on, with_tool }
import ../samples { acked_write, at, demote, number_header, promote }
import ./expected { Leadership, Report, rivals, unconfirmed }
import ./nights { a_writes, five_undetermined_one_stranded, handover }

test "with only a header, the middle write is the one to look up" with scenarios {
  night = five_undetermined_one_stranded
  with_tool(() => {
    expect run_on(night.lines, answers: number_header)
      == Report {
        leadership: night.leadership,
        totals: "7 (1 stranded, 5 undetermined, 1 surviving)",
        to_do: "1 to resend, 5 to look up, 0 to check for a duplicate",
        look_up_next: ["a/1 #103 (Pharmacy, RX-3)"],
        stranded: ["Pharmacy: 1 write", "  a/1 #106  {at(110)}  RX-6"],
        undetermined: [
          "Lab: 2 writes",
          "  a/1 #102  {at(70)}  L-2  {unconfirmed}",
          "  a/1 #104  {at(90)}  L-4  {unconfirmed}",
          "Pharmacy: 3 writes",
          "  a/1 #101  {at(60)}  RX-1  {unconfirmed}",
          "  a/1 #103  {at(80)}  RX-3  {unconfirmed}",
          "  a/1 #105  {at(100)}  RX-5  {unconfirmed}",
        ],
        surviving: ["Admissions: 1 write", "  b/2 #106  {at(240)}  ADM-1"],
      }.in_full()
  })
}

test "each branch has a write to look up, and a/10's comes before a/1's" with scenarios {
  lines = [
    a_writes(["Pharmacy,RX-1"]) + demote(80, "a", 1),
    promote(120, "a", 10, 101) + acked_write(130, "a", 10, 102, "Lab,L-2") + demote(140, "a", 10),
    promote(200, "b", 11, 102) + acked_write(210, "b", 11, 103, "Lab,L-3"),
  ]
  report = Report {
    leadership: Leadership {
      survivor: "b/11",
      no_leader: "2 certain, 0 possible",
      branches: [
        "a/1     {at(0)}  {at(80)} (demoted)   #100, from before its log begins",
        "a/10    {at(120)}  {at(140)} (demoted)   a/1 #101",
        "b/11    {at(200)}  {at(210)} (or later)  #102, from before its log begins",
      ],
      periods: [
        "{at(80)} to {at(120)} (40s)  no leader  certain",
        "{at(140)} to {at(200)} (60s)  no leader  certain",
      ],
    },
    totals: "3 (0 stranded, 2 undetermined, 1 surviving)",
    to_do: "0 to resend, 2 to look up, 0 to check for a duplicate",
    look_up_next: ["a/10 #102 (Lab, L-2)", "a/1 #101 (Pharmacy, RX-1)"],
    undetermined: [
      "Lab: 1 write",
      "  a/10 #102  {at(130)}  L-2  {unconfirmed}",
      "Pharmacy: 1 write",
      "  a/1 #101  {at(60)}  RX-1  {unconfirmed}",
    ],
    surviving: ["Lab: 1 write", "  b/11 #103  {at(210)}  L-3"],
  }

  with_tool(() => {
    expect run_on(lines, answers: number_header) == report.in_full()
  })
}

test "two lookups settle the writes on either side of them" with scenarios {
  night = five_undetermined_one_stranded
  answers = "{number_header}a,1,105,no,\na,1,102,yes,\na,1,105,,yes\n"
  with_tool(() => {
    expect run_on(night.lines, answers: answers)
      == Report {
        leadership: night.leadership,
        totals: "7 (2 stranded, 2 undetermined, 3 surviving)",
        to_do: "1 to resend, 2 to look up, 0 to check for a duplicate",
        look_up_next: ["a/1 #104 (Lab, L-4)"],
        stranded: ["Pharmacy: 1 write", "  a/1 #106  {at(110)}  RX-6"],
        undetermined: [
          "Lab: 1 write",
          "  a/1 #104  {at(90)}  L-4  {unconfirmed}",
          "Pharmacy: 1 write",
          "  a/1 #103  {at(80)}  RX-3  {unconfirmed}",
        ],
        resent: [
          "Pharmacy: 1 write",
          "  a/1 #105  {at(100)}  RX-5  stranded; settled by lookup; already resent",
        ],
        surviving: [
          "Admissions: 1 write",
          "  b/2 #106  {at(240)}  ADM-1",
          "Lab: 1 write",
          "  a/1 #102  {at(70)}  L-2  settled by lookup",
          "Pharmacy: 1 write",
          "  a/1 #101  {at(60)}  RX-1  settled by lookup",
        ],
      }.in_full()
  })
}

test "a write that's found strands its rival, and leaves the survivor open" with scenarios {
  night = nights.both_left_leading
  with_tool(() => {
    expect run_on(night.lines, answers: "{number_header}b,2,102,yes,\n")
      == Report {
        leadership: night.leadership,
        totals: "5 (2 stranded, 1 undetermined, 2 surviving)",
        to_do: "2 to resend, 1 to look up, 0 to check for a duplicate",
        look_up_next: ["b/2 #103 (Lab, L-9)"],
        warnings: [
          "a/1: it logged no demotion, so a crash may have lost the ack for 1 write not known to survive",
        ],
        stranded: [
          "Lab: 1 write",
          "  a/1 #103  {at(80)}  L-3  settled by lookup",
          "Pharmacy: 1 write",
          "  a/1 #102  {at(70)}  RX-2  settled by lookup",
        ],
        undetermined: ["Lab: 1 write", "  b/2 #103  {at(250)}  L-9  {rivals}"],
        surviving: [
          "Pharmacy: 2 writes",
          "  a/1 #101  {at(60)}  RX-1",
          "  b/2 #102  {at(240)}  RX-8  settled by lookup",
        ],
        unacknowledged: ["Lab: 1 write", "  a/1 #104  {at(90)}  L-4  stranded; settled by lookup"],
      }.in_full()
  })
}

test "a lookup that may have seen a copy settles only its own write" with scenarios {
  writes =
    a_writes(["Pharmacy,RX-1", "Lab,L-2", "Lab,", "Lab,L-4", "Pharmacy,RX-5", "Pharmacy,RX-5"])
  night = handover(writes, base: 105, demoted: 120)
  answers = "{number_header}a,1,105,yes,\na,1,104,yes,yes\n"
  with_tool(() => {
    expect run_on(night.lines, answers: answers)
      == Report {
        leadership: night.leadership,
        totals: "7 (1 stranded, 3 undetermined, 3 surviving)",
        to_do: "1 to resend, 3 to look up, 1 to check for a duplicate",
        look_up_next: ["a/1 #102 (Lab, L-2)"],
        stranded: [
          "Pharmacy: 1 write",
          "  a/1 #106  {at(110)}  RX-5  check first: the same reference survives as a/1 #105",
        ],
        undetermined: [
          "Lab: 2 writes",
          "  a/1 #102  {at(70)}  L-2  {unconfirmed}",
          "  a/1 #103  {at(80)}       {unconfirmed}",
          "Pharmacy: 1 write",
          "  a/1 #101  {at(60)}  RX-1  {unconfirmed}",
        ],
        resent: [
          "Lab: 1 write",
          "  a/1 #104  {at(90)}  L-4  surviving; settled by lookup; already resent: check for a duplicate",
        ],
        surviving: [
          "Admissions: 1 write",
          "  b/2 #106  {at(240)}  ADM-1",
          "Pharmacy: 1 write",
          "  a/1 #105  {at(100)}  RX-5  settled by lookup",
        ],
      }.in_full()
  })
}
