// The nights that several subjects use. Most are a handover from a/1 to b/2.
import ../samples { ack, acked_write, at, demote, promote, replicated, write }
import ./expected { Leadership }

// A night's rows, and what every report on them says about who led.
pub data Failover { lines: List<Text>, leadership: Leadership }

// a/1 starts after #100, and makes a write for each sender, ten seconds apart from second 60.
pub fn a_writes(senders: [Str], without_ack: [Int] = []) -> Text {
  var rows = promote(0, "a", 1, 100)
  for count, sender in senders {
    (second, seq) = (60 + 10 * count, 101 + count)
    rows += write(second, "a", 1, seq, sender)
    if not without_ack.has(seq) { rows += ack(second, "a", 1, seq) }
  }

  rows
}

// b confirms nothing after a/1 #100, and is promoted with its data at `base`. So a/1's writes are
// undetermined through that number, and stranded after it.
pub fn b_takes_over(base: Int) -> Text {
  replicated(1, "b", "a", 1, 100) + promote(180, "b", 2, base)
}

// a/1 makes its writes and is demoted. b/2 then takes over, and makes one write, ADM-1.
pub fn handover(writes: Str, base: Int, demoted: Int = 150) -> Failover {
  start = if base == 100 { "a/1 #100" } else { "#{base}, last known to hold a/1 #100" }
  Failover {
    lines: [
      writes + demote(demoted, "a", 1),
      b_takes_over(base) + acked_write(240, "b", 2, base + 1, "Admissions,ADM-1"),
    ],
    leadership: Leadership {
      survivor: "b/2",
      no_leader: "1 certain, 0 possible",
      branches: [
        "a/1     {at(0)}  {at(demoted)} (demoted)   #100, from before its log begins",
        "b/2     {at(180)}  {at(240)} (or later)  {start}",
      ],
      periods: ["{at(demoted)} to {at(180)} ({180 - demoted}s)  no leader  certain"],
    },
  }
}

const six_writes = a_writes([
  "Pharmacy,RX-1", "Lab,L-2", "Pharmacy,RX-3", "Lab,L-4", "Pharmacy,RX-5", "Pharmacy,RX-6",
])

pub const five_undetermined_one_stranded = handover(six_writes, base: 105, demoted: 120)

pub const one_undetermined_one_stranded =
  handover(a_writes(["Radiology,IMG-1", "Pharmacy,RX-2"]), base: 101)

pub const three_undetermined_three_stranded = handover(
  a_writes(
    ["Pharmacy,RX-1", "Lab,L-2", "Radiology,IMG-3", "Pharmacy,RX-4", "Lab,L-5", "Pharmacy,RX-6"],
    without_ack: [106],
  ),
  base: 103,
)

// #101 to #103 are undetermined, #103 has no reference, and two departments use 007.
pub const blank_and_007_references = handover(
  a_writes(["Pharmacy,RX-1", "Lab,L-2", "Radiology,", "Pharmacy,007", "Lab,007"]),
  base: 103,
)

// a/1 makes a seventh write and crashes before its ack, and comes back later as b/2's standby.
pub const crash_after_six_writes = Failover {
  lines: [
    six_writes + write(119, "a", 1, 107, "Lab,L-7") + replicated(600, "a", "b", 2, 106),
    b_takes_over(105) + acked_write(240, "b", 2, 106, "Admissions,ADM-1"),
  ],
  leadership: Leadership {
    survivor: "b/2",
    two_leaders: "0 certain, 1 possible",
    no_leader: "0 certain, 1 possible",
    branches: [
      "a/1     {at(0)}  {at(119)} (or later)  #100, from before its log begins",
      "b/2     {at(180)}  {at(240)} (or later)  #105, last known to hold a/1 #100",
    ],
    periods: [
      "{at(119)} to {at(180)} (61s)   no leader                 {silent}",
      "{at(180)} to {at(600)} (420s)  two leaders, a/1 and b/2  {silent}",
    ],
  },
}

// Neither leader logs a demotion, and both write after #101. a/1's last write has no ack.
pub const both_left_leading = Failover {
  lines: [
    a_writes(["Pharmacy,RX-1", "Pharmacy,RX-2", "Lab,L-3", "Lab,L-4"], without_ack: [104]),
    replicated(61, "b", "a", 1, 101) + promote(180, "b", 2, 101),
    acked_write(240, "b", 2, 102, "Pharmacy,RX-8") + acked_write(250, "b", 2, 103, "Lab,L-9"),
  ],
  leadership: Leadership {
    survivor: "undetermined, a/1 or b/2 (name it with --survivor)",
    two_leaders: "0 certain, 1 possible",
    no_leader: "0 certain, 1 possible",
    branches: [
      "a/1     {at(0)}  {at(90)} (or later)  #100, from before its log begins",
      "b/2     {at(180)}  {at(250)} (or later)  a/1 #101",
    ],
    periods: [
      "{at(90)} to {at(180)} (90s)  no leader                 {silent}",
      "{at(180)} to the end of the logs             two leaders, a/1 and b/2  {silent}",
    ],
  },
}

const silent = "possible: a leader was silent, and may have been down"
