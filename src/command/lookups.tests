// What answers by number settle, and what's left to do.
import server/scenarios
import ../main { run_on, with_tool }
import ../samples { at, number_header }
import ./expected { Report, rivals, unconfirmed }
import ./nights { a_writes, five_undetermined_one_stranded, handover }

test "with only a header, the middle write is the one to look up" with scenarios {
  night = five_undetermined_one_stranded
  with_tool(() => {
    expect run_on(night.lines, answers: number_header)
      == Report {
        leadership: night.leadership,
        totals: "7 (1 stranded, 5 undetermined, 1 surviving)",
        to_do: "1 to resend, 5 to look up, 0 to check for a duplicate",
        look_up_next: ["a/1 #103 (Pharmacy, RX-3)"],
        stranded: ["Pharmacy: 1 write", "  a/1 #106  {at(110)}  RX-6"],
        undetermined: [
          "Lab: 2 writes",
          "  a/1 #102  {at(70)}  L-2  {unconfirmed}",
          "  a/1 #104  {at(90)}  L-4  {unconfirmed}",
          "Pharmacy: 3 writes",
          "  a/1 #101  {at(60)}  RX-1  {unconfirmed}",
          "  a/1 #103  {at(80)}  RX-3  {unconfirmed}",
          "  a/1 #105  {at(100)}  RX-5  {unconfirmed}",
        ],
        surviving: ["Admissions: 1 write", "  b/2 #106  {at(240)}  ADM-1"],
      }.in_full()
  })
}

test "two lookups settle the writes on either side of them" with scenarios {
  night = five_undetermined_one_stranded
  answers = "{number_header}a,1,105,no,\na,1,102,yes,\na,1,105,,yes\n"
  with_tool(() => {
    expect run_on(night.lines, answers: answers)
      == Report {
        leadership: night.leadership,
        totals: "7 (2 stranded, 2 undetermined, 3 surviving)",
        to_do: "1 to resend, 2 to look up, 0 to check for a duplicate",
        look_up_next: ["a/1 #104 (Lab, L-4)"],
        stranded: ["Pharmacy: 1 write", "  a/1 #106  {at(110)}  RX-6"],
        undetermined: [
          "Lab: 1 write",
          "  a/1 #104  {at(90)}  L-4  {unconfirmed}",
          "Pharmacy: 1 write",
          "  a/1 #103  {at(80)}  RX-3  {unconfirmed}",
        ],
        resent: [
          "Pharmacy: 1 write",
          "  a/1 #105  {at(100)}  RX-5  stranded; settled by lookup; already resent",
        ],
        surviving: [
          "Admissions: 1 write",
          "  b/2 #106  {at(240)}  ADM-1",
          "Lab: 1 write",
          "  a/1 #102  {at(70)}  L-2  settled by lookup",
          "Pharmacy: 1 write",
          "  a/1 #101  {at(60)}  RX-1  settled by lookup",
        ],
      }.in_full()
  })
}

test "a write that's found strands its rival, and leaves the survivor open" with scenarios {
  night = nights.both_left_leading
  with_tool(() => {
    expect run_on(night.lines, answers: "{number_header}b,2,102,yes,\n")
      == Report {
        leadership: night.leadership,
        totals: "5 (2 stranded, 1 undetermined, 2 surviving)",
        to_do: "2 to resend, 1 to look up, 0 to check for a duplicate",
        look_up_next: ["b/2 #103 (Lab, L-9)"],
        warnings: [
          "a/1: it logged no demotion, so a crash may have lost the ack for 1 write not known to survive",
        ],
        stranded: [
          "Lab: 1 write",
          "  a/1 #103  {at(80)}  L-3  settled by lookup",
          "Pharmacy: 1 write",
          "  a/1 #102  {at(70)}  RX-2  settled by lookup",
        ],
        undetermined: ["Lab: 1 write", "  b/2 #103  {at(250)}  L-9  {rivals}"],
        surviving: [
          "Pharmacy: 2 writes",
          "  a/1 #101  {at(60)}  RX-1",
          "  b/2 #102  {at(240)}  RX-8  settled by lookup",
        ],
        unacknowledged: ["Lab: 1 write", "  a/1 #104  {at(90)}  L-4  stranded; settled by lookup"],
      }.in_full()
  })
}

test "a lookup that may have seen a copy settles only its own write" with scenarios {
  writes =
    a_writes(["Pharmacy,RX-1", "Lab,L-2", "Lab,", "Lab,L-4", "Pharmacy,RX-5", "Pharmacy,RX-5"])
  night = handover(writes, base: 105, demoted: 120)
  answers = "{number_header}a,1,105,yes,\na,1,104,yes,yes\n"
  with_tool(() => {
    expect run_on(night.lines, answers: answers)
      == Report {
        leadership: night.leadership,
        totals: "7 (1 stranded, 3 undetermined, 3 surviving)",
        to_do: "1 to resend, 3 to look up, 1 to check for a duplicate",
        look_up_next: ["a/1 #102 (Lab, L-2)"],
        stranded: [
          "Pharmacy: 1 write",
          "  a/1 #106  {at(110)}  RX-5  check first: the same reference survives as a/1 #105",
        ],
        undetermined: [
          "Lab: 2 writes",
          "  a/1 #102  {at(70)}  L-2  {unconfirmed}",
          "  a/1 #103  {at(80)}       {unconfirmed}",
          "Pharmacy: 1 write",
          "  a/1 #101  {at(60)}  RX-1  {unconfirmed}",
        ],
        resent: [
          "Lab: 1 write",
          "  a/1 #104  {at(90)}  L-4  surviving; settled by lookup; already resent: check for a duplicate",
        ],
        surviving: [
          "Admissions: 1 write",
          "  b/2 #106  {at(240)}  ADM-1",
          "Pharmacy: 1 write",
          "  a/1 #105  {at(100)}  RX-5  settled by lookup",
        ],
      }.in_full()
  })
}
