// The periods with two leaders or none, and clocks that step back.
import server/scenarios
import ../main { lines_under, run_on, with_tool }
import ../periods
import ../samples { acked_write, at, demote, history_of, promote, replicated, write }
import ../timeline
import ./expected { Leadership, Report, rivals, unconfirmed }

const too_close = "possible: within the clock uncertainty"

test "an overlap is certain if it's longer than the uncertainty, and possible if it's equal"
    with scenarios {
  lines = [
    promote(0, "a", 1, 100) + acked_write(60, "a", 1, 101, "Pharmacy,RX-1"),
    acked_write(130, "a", 1, 102, "Pharmacy,RX-2") + demote(150, "a", 1),
    replicated(61, "b", "a", 1, 101) + promote(120, "b", 2, 101),
    acked_write(140, "b", 2, 102, "Lab,L-1") + demote(300, "b", 2),
    replicated(141, "c", "b", 2, 102) + promote(298, "c", 3, 102),
    acked_write(360, "c", 3, 103, "Radiology,IMG-1"),
  ]
  report = Report {
    leadership: Leadership {
      survivor: "c/3",
      two_leaders: "1 certain, 1 possible",
      branches: [
        "a/1     {at(0)}  {at(150)} (demoted)   #100, from before its log begins",
        "b/2     {at(120)}  {at(300)} (demoted)   a/1 #101",
        "c/3     {at(298)}  {at(360)} (or later)  b/2 #102",
      ],
      periods: [
        "{at(120)} to {at(150)} (30s)  two leaders, a/1 and b/2  certain",
        "{at(298)} to {at(300)} (2s)   two leaders, b/2 and c/3  {too_close}",
      ],
    },
    totals: "4 (1 stranded, 0 undetermined, 3 surviving)",
    stranded: ["Pharmacy: 1 write", "  a/1 #102  {at(130)}  RX-2"],
    surviving: [
      "Lab: 1 write",
      "  b/2 #102  {at(140)}  L-1",
      "Pharmacy: 1 write",
      "  a/1 #101  {at(60)}  RX-1",
      "Radiology: 1 write",
      "  c/3 #103  {at(360)}  IMG-1",
    ],
  }

  with_tool(() => { expect run_on(lines) == report.in_full() })
}

test "each period is printed as it was found, under the stated uncertainty and any step"
    with scenarios {
  seconds = each(0, 1, 5)
  uncertainty = Duration.from_seconds(seconds)
  played = timeline.draw(each(0..60), seconds)
  (lines, step) = (played.lines, Duration.from_seconds(played.largest_step))
  found = periods.incidents(history_of(lines, uncertainty), uncertainty + step)
  with_tool(() => {
    printed = run_on(lines, uncertainty: "{seconds}s").stdout
    rows = lines_under("PERIODS", printed)
    expect rows.size == found.size
    for at, incident in found {
      period = incident.period
      until = if period.end is some(end) { "{end}" } else { "the end of the logs" }
      who = if incident.leaders is :two(a, b) { "two leaders, {a} and {b}" } else { "no leader" }
      expect rows[at].starts_with("  {period.start} to {until} ") and rows[at].contains(" {who} ")
      expect rows[at].ends_with(" certain") == (period.certainty is :certain)
      expect rows[at].contains(" possible: ") == (period.certainty is :possible(_))
    }

    for (heading, is_gap) in [("two leaders", false), ("no leader", true)] {
      kind = found.filter(incident => (incident.leaders is :nobody) == is_gap)
      certain = kind.count(incident => incident.period.certainty is :certain)
      possible = kind.count(incident => incident.period.certainty is :possible(_))
      expect printed.contains("Periods with {heading}: {certain} certain, {possible} possible\n")
    }
  })
}

test "a clock may step back by as much as the stated uncertainty" with scenarios {
  (uncertainty, exit_code) = each(("4s", 2), ("5s", 0))
  with_tool(() => {
    expect run_on(
      [promote(10, "a", 1, 0), acked_write(5, "a", 1, 1)],
      uncertainty: uncertainty,
    ).exit_code == exit_code
  })
}

test "just the largest step is added, and it never lets a larger one through" with scenarios {
  // a's clock goes back by 1s and then by 500ms more, and b's by 1s.
  rows = promote(10, "a", 1, 0)
    + write(9, "a", 1, 1)
    + "2027-01-06T01:00:08.500Z,a,ack,1,1,,,\n"
    + replicated(12, "b", "a", 1, 1)
    + replicated(11, "b", "a", 1, 1)
  clocks = "Times are in UTC. Two servers' clocks may differ by up to"
  with_tool(() => {
    expect run_on([rows]).stdout.lines()[4]
      == "{clocks} 3.5s (2s stated, plus a step back of 1.5s)."
    expect run_on([rows], "--csv").stderr.lines()[4] == run_on([rows]).stdout.lines()[4]
    expect run_on([rows, replicated(9, "b", "a", 1, 1)]).exit_code == 2
  })
}

const with_step = "9s (5s stated, plus a step back of 4s)"

test "clocks that step back together make no gap certain" with scenarios {
  lines = [
    promote(0, "a", 1, 100) + demote(14, "a", 1),
    replicated(20, "b", "a", 1, 100) + promote(16, "b", 2, 100),
    acked_write(40, "b", 2, 101, "Lab,L-1"),
  ]
  report = Report {
    exit_code: 0,
    leadership: Leadership {
      survivor: "b/2",
      two_leaders: "0 certain, 1 possible",
      no_leader: "0 certain, 1 possible",
      uncertainty: with_step,
      branches: [
        "a/1     {at(0)}  {at(14)} (demoted)   #100, from before its log begins",
        "b/2     {at(20)}  {at(40)} (or later)  a/1 #100",
      ],
      periods: [
        "{at(14)} to {at(20)} (6s)  two leaders, a/1 and b/2  {too_close}",
        "{at(14)} to {at(20)} (6s)  no leader                 {too_close}",
      ],
    },
    totals: "1 (0 stranded, 0 undetermined, 1 surviving)",
    surviving: ["Lab: 1 write", "  b/2 #101  {at(40)}  L-1"],
  }

  with_tool(() => { expect run_on(lines, uncertainty: "5s") == report.in_full() })
}

test "clocks that step back together make no overlap certain" with scenarios {
  rows = promote(0, "a", 1, 0)
    + write(20, "a", 1, 1)
    + demote(16, "a", 1)
    + promote(14, "b", 2, 0)
    + write(40, "b", 2, 1)
  with_tool(() => {
    expect run_on([rows], uncertainty: "5s").stdout.lines()[2..4] == [
      "Periods with two leaders: 0 certain, 1 possible",
      "Periods with no leader: 0 certain, 1 possible",
    ]
  })
}

test "clocks that step back together make no lost write surviving" with scenarios {
  lines = [
    promote(0, "a", 1, 100) + acked_write(1, "a", 1, 101, "Lab,A-1"),
    acked_write(2, "a", 1, 102, "Lab,A-2") + demote(3, "a", 1),
    replicated(2, "b", "a", 1, 101) + promote(14, "b", 3, 102),
    acked_write(40, "b", 3, 103, "Lab,B-3"),
    promote(8, "c", 2, 100) + acked_write(9, "c", 2, 101, "Lab,C-1"),
    acked_write(20, "c", 2, 102, "Lab,C-2") + demote(16, "c", 2),
  ]
  leadership = Leadership {
    survivor: "b/3",
    two_leaders: "0 certain, 2 possible",
    no_leader: "0 certain, 2 possible",
    uncertainty: with_step,
    branches: [
      "a/1     {at(0)}  {at(3)} (demoted)   #100, from before its log begins",
      "c/2     {at(8)}  {at(20)} (demoted)   #100, from before its log begins",
      "b/3     {at(14)}  {at(40)} (or later)  #102, last known to hold a/1 #101",
    ],
    periods: [
      "{at(3)} to {at(8)} (5s)  two leaders, a/1 and c/2  {too_close}",
      "{at(3)} to {at(8)} (5s)  no leader                 {too_close}",
      "{at(14)} to {at(20)} (6s)  two leaders, c/2 and b/3  {too_close}",
      "{at(14)} to {at(20)} (6s)  no leader                 {too_close}",
    ],
  }

  with_tool(() => {
    expect run_on(lines, uncertainty: "5s")
      == Report {
        leadership,
        totals: "5 (0 stranded, 4 undetermined, 1 surviving)",
        undetermined: [
          "Lab: 4 writes",
          "  a/1 #101  {at(1)}  A-1  {rivals}",
          "  c/2 #101  {at(9)}  C-1  {rivals}",
          "  a/1 #102  {at(2)}  A-2  {unconfirmed}",
          "  c/2 #102  {at(20)}  C-2  {unconfirmed}",
        ],
        surviving: ["Lab: 1 write", "  b/3 #103  {at(40)}  B-3"],
      }.in_full()
  })
}
