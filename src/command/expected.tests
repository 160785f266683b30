// Spells out a whole report from its parts, so that a test compares every byte but only shows the
// lines that it's about. It shares nothing with the code that prints the real one.
import server/scenarios { CommandResult }

// These are too long to repeat on every line that has them.
pub const unconfirmed = "no confirmation shows whose write the survivor holds at this number"
pub const rivals = "the survivor may hold this branch or another at this number"

pub const broken_cell =
  "a cell has a line break, so a stray quote or a ditto mark may be hiding rows"

// What a report says about who led, which no answer changes.
pub data Leadership {
  survivor: Text,
  two_leaders: Text = "0 certain, 0 possible",
  no_leader: Text = "0 certain, 0 possible",
  uncertainty: Text = "2s",
  branches: List<Text>,
  periods: List<Text>,
}

// A section that's left out has to be empty.
pub data Report {
  exit_code: Int = 1,
  leadership: Leadership,
  totals: Text,
  to_do: Text? = none,  // This is none for a run without answers.
  look_up_next: List<Text> = [],
  warnings: List<Text> = [],
  stranded: List<Text> = [],
  undetermined: List<Text> = [],
  resent: List<Text> = [],
  surviving: List<Text> = [],
  unacknowledged: List<Text> = [],
}

const branch_columns: Text =
  "branch  promoted                  led until                            starts after"

pub fn Report.in_full(self) -> CommandResult {
  led = @leadership
  var out = "Surviving branch: {led.survivor}\nAcknowledged writes: {@totals}\n"
  if @to_do is some(counts) { out += "Still to do: {counts}\n" }
  for write in @look_up_next { out += "Look up next: {write}\n" }
  out += "Periods with two leaders: {led.two_leaders}\nPeriods with no leader: {led.no_leader}\n"
  out += "Times are in UTC. Two servers' clocks may differ by up to {led.uncertainty}.\n"
  if not @warnings.is_empty() { out += section("WARNINGS", indented(@warnings)) }
  out += section("BRANCHES", indented([branch_columns] + led.branches))
  out += section("PERIODS WITH TWO LEADERS OR NONE", indented(led.periods))
  out += section("STRANDED: these departments must resend these writes", @stranded)
  out += section(
    "UNDETERMINED: look for these in the database, and resend any that are missing",
    @undetermined,
  )
  if @to_do is not none or not @resent.is_empty() {
    out += section("RESENT: don't send these again", @resent)
  }

  out += section("SURVIVING: nothing to do", @surviving)
  if not @unacknowledged.is_empty() {
    heading = "NOT ACKNOWLEDGED: no log shows that the sender was told these were saved"
    out += section(heading, @unacknowledged)
  }

  CommandResult { exit_code: @exit_code, stdout: out }
}

fn indented(lines: [Text]) -> List<Text> { lines.map(line => "  {line}") }

fn section(heading: Str, lines: [Text]) -> Text {
  "\n{heading}\n{if lines.is_empty() { "  none" } else { lines.join("\n") }}\n"
}
