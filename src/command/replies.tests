// Answers that name a write by its department and reference.
import server/scenarios
import ../main { run_on, with_tool }
import ../samples { at, mixed_header, reference_header }
import ./expected { Report, unconfirmed }
import ./nights { three_undetermined_three_stranded }

test "a reply by department and reference settles other writes too" with scenarios {
  night = three_undetermined_three_stranded
  replies = "{reference_header}Lab,L-2,yes,\nPharmacy,RX-4,,yes\n"
  with_tool(() => {
    expect run_on(night.lines, answers: replies)
      == Report {
        leadership: night.leadership,
        totals: "6 (2 stranded, 1 undetermined, 3 surviving)",
        to_do: "1 to resend, 1 to look up, 0 to check for a duplicate",
        look_up_next: ["a/1 #103 (Radiology, IMG-3)"],
        stranded: ["Lab: 1 write", "  a/1 #105  {at(100)}  L-5"],
        undetermined: ["Radiology: 1 write", "  a/1 #103  {at(80)}  IMG-3  {unconfirmed}"],
        resent: ["Pharmacy: 1 write", "  a/1 #104  {at(90)}  RX-4  stranded; already resent"],
        surviving: [
          "Admissions: 1 write",
          "  b/2 #104  {at(240)}  ADM-1",
          "Lab: 1 write",
          "  a/1 #102  {at(70)}  L-2  settled by lookup",
          "Pharmacy: 1 write",
          "  a/1 #101  {at(60)}  RX-1  settled by lookup",
        ],
        unacknowledged: ["Pharmacy: 1 write", "  a/1 #106  {at(110)}  RX-6  stranded"],
      }.in_full()
  })
}

test "rows of both forms add up, and may name a write with no ack" with scenarios {
  night = three_undetermined_three_stranded
  replies = mixed_header + """
    ,,, Radiology , IMG-3 ,YES,
    a,1,104,Lab,L-2,no,
    ,,,Pharmacy,RX-4,,yes
    a,1,105,,,,yes
    ,,,Pharmacy,RX-6,,yes

    """
  with_tool(() => {
    expect run_on(night.lines, answers: replies)
      == Report {
        exit_code: 0,
        leadership: night.leadership,
        totals: "6 (2 stranded, 0 undetermined, 4 surviving)",
        to_do: "0 to resend, 0 to look up, 0 to check for a duplicate",
        resent: [
          "Lab: 1 write",
          "  a/1 #105  {at(100)}  L-5  stranded; already resent",
          "Pharmacy: 1 write",
          "  a/1 #104  {at(90)}  RX-4  stranded; already resent",
        ],
        surviving: [
          "Admissions: 1 write",
          "  b/2 #104  {at(240)}  ADM-1",
          "Lab: 1 write",
          "  a/1 #102  {at(70)}  L-2  settled by lookup",
          "Pharmacy: 1 write",
          "  a/1 #101  {at(60)}  RX-1  settled by lookup",
          "Radiology: 1 write",
          "  a/1 #103  {at(80)}  IMG-3  settled by lookup",
        ],
        unacknowledged: [
          "Pharmacy: 1 write",
          "  a/1 #106  {at(110)}  RX-6  stranded; already resent",
        ],
      }.in_full()
  })
}
