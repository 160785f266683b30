// Short ways to write logs and answers in tests. Times are in seconds after 01:00.
import ./history { History }
import ./rebuild { Rebuilder }

pub const uncertainty = 2s

// A file of answers names its writes by number, by department and reference, or in either way.
pub const number_header = "server,term,seq,found,resent\n"
pub const reference_header = "department,reference,found,resent\n"
pub const mixed_header = "server,term,seq,department,reference,found,resent\n"

pub fn at(second: Int) -> Moment { Moment.from_seconds(1_799_197_200 + second) }

pub fn promote(second: Int, server: Str, term: Int, seq: Int) -> Text {
  "{at(second)},{server},promote,{term},{seq},,,\n"
}

pub fn demote(second: Int, server: Str, term: Int) -> Text {
  "{at(second)},{server},demote,{term},,,,\n"
}

pub fn write(second: Int, server: Str, term: Int, seq: Int, sender: Str = "Lab,") -> Text {
  "{at(second)},{server},write,{term},{seq},,{sender}\n"
}

pub fn ack(second: Int, server: Str, term: Int, seq: Int) -> Text {
  "{at(second)},{server},ack,{term},{seq},,,\n"
}

pub fn acked_write(second: Int, server: Str, term: Int, seq: Int, sender: Str = "Lab,") -> Text {
  write(second, server, term, seq, sender) + ack(second, server, term, seq)
}

pub fn replicated(second: Int, server: Str, source: Str, term: Int, seq: Int) -> Text {
  "{at(second)},{server},replicated,{term},{seq},{source},,\n"
}

pub fn log_of(lines: [Text]) -> Text {
  "time,server,event,term,seq,source,department,reference\n{lines.join("")}"
}

pub fn history_of(lines: [Text], clock_uncertainty: Duration = uncertainty) -> History {
  var rebuilder = Rebuilder(clock_uncertainty)
  rebuilder.add_log(log_of(lines))
  rebuilder.finish()
}
