// Runs the real main on a simulated machine. The tests in command/ do that, a subject to a file.
import csv
import server/scenarios { CommandResult, run_command, write_file }
import ./cluster { Faults, Loss, Night }
import ./command/expected { unconfirmed }
import ./samples {
  acked_write, demote, history_of, log_of, mixed_header, number_header, promote, reference_header,
  replicated, write,
}

const log_a: Str = embed "../example/db-a.csv"
const log_b: Str = embed "../example/db-b.csv"
const example_report: Str = embed "../example/report.txt"

// The machine has README.md's example as a.csv and b.csv.
pub fn with_tool(scene: fn()) {
  scenarios.run(main, autostart: false, files: [("a.csv", log_a), ("b.csv", log_b)], scene)
}

// Runs the command on log.csv, which has these rows, and on answers.csv if there are answers.
pub fn run_on(
  lines: [Text],
  options: Str = "",
  answers: Str? = none,
  uncertainty: Str = "2s",
) -> CommandResult {
  write_file("log.csv", log_of(lines))
  command = "--clock-uncertainty {uncertainty} log.csv {options}"
  sheet = answers else return run_command(command)
  write_file("answers.csv", sheet)
  run_command("{command} --answers answers.csv")
}

// A refusal prints one line, and no report.
pub fn refusal(message: Str) -> CommandResult {
  CommandResult { exit_code: 2, stderr: "failovers: {message}\n" }
}

pub fn refusal_as_truncated(file: Str, line: Int) -> CommandResult {
  problem = "the last line has no line end, so the file may be truncated; if it's whole, add one"
  refusal("{file}:{line}: {problem}")
}

// The lines of the section whose heading begins so.
pub fn lines_under(heading: Str, printed: Str) -> List<Text> {
  section = printed.split_text("\n\n").first_where(part => part.starts_with(heading))
    else panic("the report has every heading")
  section.lines()[1..].filter(line => line != "  none").map(line => "{line}")
}

test "the example's report, whichever log comes first" with scenarios {
  files = each("a.csv b.csv", "b.csv a.csv")
  with_tool(() => {
    expect run_command("--clock-uncertainty 2s {files}")
      == CommandResult { exit_code: 1, stdout: example_report }
  })
}

// One write, as the output shows it. `label` is as in "s0/1 #3".
data Listed { reference: Text, department: Text, label: Text, status: Text }

fn listed_in_report(printed: Str) -> List<Listed> {
  var listed = List<Listed>()
  for status in ["stranded", "undetermined", "surviving"] {
    var department = "", counts = Map<Text, Int>()
    for line in lines_under(status.upper_ascii(), printed) {
      if line.starts_with("  ") {
        [branch, seq, _, reference, ..] = line.words().list() else panic("a row has four cells")
        listed.push(Listed { reference, department, label: "{branch} {seq}", status })
        counts[department] -= 1
      } else {
        (name, some(count)) = line.cut_last(':') else panic("a department has a count")
        expect not counts.has(name)
        department = name
        counts[name] = count.words().first()?.to_int() else panic("a count is a number")
      }
    }

    expect counts.all((_, left) => left == 0)
  }

  listed.sorted_by(write => write.reference[..])
}

fn listed_in_csv(printed: Str) -> List<Listed> {
  listed = csv.rows(printed, ',')[1..].map(cells => {
    [status, department, reference, server, term, seq, _, _] = cells else panic("a row has 8 cells")
    Listed { reference, department, label: "{server}/{term} #{seq}", status }
  })

  listed.sorted_by(write => write.reference[..])
}

// What was really sent, with the fate that the audit gave it.
fn expected_listing(night: Night) -> List<Listed> {
  entries = audit.examine(history_of(night.logs), samples.uncertainty).acknowledged
  night.acknowledged.sorted_by(sent => sent.reference[..]).map(sent => {
    entry = entries.first_where(it => it.write.sender.reference == sent.reference)
      else panic("every acknowledged write has an entry")
    status = match entry.fate {
      :surviving => "surviving"
      :stranded => "stranded"
      :undetermined(_) => "undetermined"
    }

    label = "{sent.branch} #{sent.seq}"
    Listed { reference: sent.reference, department: sent.department, label, status }
  })
}

fn totals_line(listed: [Listed]) -> Text {
  counts = ["stranded", "undetermined", "surviving"].map(status => {
    "{listed.count(write => write.status == status)} {status}"
  })

  "Acknowledged writes: {listed.size} ({counts.join(", ")})"
}

test "both outputs list each write once, under its department, and never wrongly" with scenarios {
  faults = Faults {
    late_confirmations: true,
    unlogged_rewinds: true,
    loss: each(Loss.all),
    unsettled: true,
  }

  night = cluster.run_night(each(0..100), faults)
  expected = expected_listing(night)
  with_tool(() => {
    printed = run_on(night.logs)
    exported = run_on(night.logs, "--csv")
    expect listed_in_report(printed.stdout) == expected
    expect listed_in_csv(exported.stdout) == expected
    expect printed.stdout.lines()[1] == totals_line(expected)
    expect printed.stdout.starts_with(exported.stderr)
    expect exported.stderr.lines()[1] == totals_line(expected)
    expect exported.exit_code == printed.exit_code
    if printed.exit_code == 0 { expect night.has_kept_all(night.on_named_branches) }
    for write in expected {
      expect write.status != if night.kept.has(write.reference) { "stranded" } else { "surviving" }
    }
  })
}

test "with whole logs, the exit code is 0 just when nothing that may have been acked was lost"
    with scenarios {
  faults = Faults {}
  night = cluster.run_night(each(0..100), faults)
  with_tool(() => {
    expect run_on(night.logs).exit_code
      == if night.has_kept_all(night.acknowledged + night.in_doubt) { 0 } else { 1 }
  })
}

test "a log and a clock uncertainty that isn't negative are required" with scenarios {
  arguments = each("a.csv", "--clock-uncertainty 2s", "--clock-uncertainty=-1s a.csv")
  with_tool(() => { expect run_command(arguments).exit_code == 2 })
}

test "a reference of 65 characters doesn't widen its column" with scenarios {
  long = "L-" + "x".repeat(63)
  rows = """
    2027-01-06T01:00:00Z,a,promote,1,100,,,
    2027-01-06T01:00:01Z,b,replicated,1,100,a,,
    2027-01-06T01:01:00Z,a,write,1,101,,Lab,L-1
    2027-01-06T01:01:00Z,a,ack,1,101,,,
    2027-01-06T01:01:10Z,a,write,1,102,,Lab,{long}
    2027-01-06T01:01:10Z,a,ack,1,102,,,
    2027-01-06T01:01:20Z,a,write,1,103,,Lab,L-333
    2027-01-06T01:01:20Z,a,ack,1,103,,,
    2027-01-06T01:02:00Z,a,demote,1,,,,
    2027-01-06T01:03:00Z,b,promote,2,103,,,

    """
  with_tool(() => {
    ran = run_on([rows])
    expect ran.exit_code == 1
    expect lines_under("UNDETERMINED", ran.stdout) == [
      "Lab: 3 writes",
      "  a/1 #101  2027-01-06T01:01:00.000Z  L-1    {unconfirmed}",
      "  a/1 #102  2027-01-06T01:01:10.000Z  {long}  {unconfirmed}",
      "  a/1 #103  2027-01-06T01:01:20.000Z  L-333  {unconfirmed}",
    ]
  })
}

test "README.md's follow-up goes from a header to the exit code 0" with scenarios {
  (answer_rows, to_do, exit_code) = each(
    ("", "2 to resend, 1 to look up", 1),
    ("db-a,7,102,yes,\ndb-a,7,103,,yes\n", "1 to resend, 0 to look up", 1),
    ("db-a,7,102,yes,\ndb-a,7,103,,yes\ndb-a,7,104,,yes\n", "0 to resend, 0 to look up", 0),
  )
  with_tool(() => {
    write_file("answers.csv", number_header + answer_rows)
    ran = run_command("--clock-uncertainty 2s --answers answers.csv a.csv b.csv")
    expect ran.stdout.lines()[2] == "Still to do: {to_do}, 0 to check for a duplicate"
    expect ran.exit_code == exit_code
  })
}

test "README.md's replies do the same as its rows by number" with scenarios {
  (replies, last_row, exit_code) = each<(Text, Str, Int)>(
    ("{reference_header}Pharmacy,RX-502,,yes\nRadiology,IMG-77,yes,\n", "", 1),
    (
      "{mixed_header},,,Pharmacy,RX-502,,yes\n,,,Radiology,IMG-77,yes,\ndb-a,7,104,,,,yes\n",
      "db-a,7,104,,yes\n",
      0,
    ),
  )
  command = "--clock-uncertainty 2s --answers answers.csv a.csv b.csv"
  with_tool(() => {
    write_file("answers.csv", replies)
    ran = run_command(command)
    expect ran.exit_code == exit_code
    write_file("answers.csv", "{number_header}db-a,7,102,yes,\ndb-a,7,103,,yes\n{last_row}")
    expect ran == run_command(command)
  })
}

// No confirmation covers IMG-1, and RX-2 is stranded.
const night_of_two_replies = """
  2027-01-06T01:00:00Z,a,promote,1,100,,,
  2027-01-06T01:01:00Z,a,write,1,101,,Radiology,IMG-1
  2027-01-06T01:01:00Z,a,ack,1,101,,,
  2027-01-06T01:01:10Z,a,write,1,102,,Pharmacy,RX-2
  2027-01-06T01:01:10Z,a,ack,1,102,,,
  2027-01-06T01:02:30Z,a,demote,1,,,,
  2027-01-06T01:00:01Z,b,replicated,1,100,a,,
  2027-01-06T01:03:00Z,b,promote,2,101,,,
  2027-01-06T01:04:00Z,b,write,2,102,,Admissions,ADM-1
  2027-01-06T01:04:00Z,b,ack,2,102,,,

  """

fn refusal_as_repeated(option: Str) -> CommandResult {
  refusal("{option} was given more than once")
}

test "a second file of answers is refused" with scenarios {
  with_tool(() => {
    write_file("pharmacy.csv", "{reference_header}Pharmacy,RX-2,,yes\n")
    write_file("radiology.csv", "{reference_header}Radiology,IMG-1,yes,\n")
    expect run_on([night_of_two_replies], "--answers pharmacy.csv --answers radiology.csv")
      == refusal_as_repeated("--answers")
  })
}

test "each option that takes a value is refused if it's repeated, however it's written"
    with scenarios {
  values: Map<Text, List<Text>> = Map.of_pairs([
    ("--clock-uncertainty", ["2s", "3s"]),
    ("--survivor", ["db-a/9", "db-b/8"]),
    ("--answers", ["answers.csv", "missing.csv"]),
  ])
  option = values.keys()[each(0..values.size)]
  repeat = "{option}{each(" ", "=")}{values[option][each(0, 1)]}"
  once = values.map((name, given) => "{name} {given[0]}").join(" ") + " a.csv b.csv"
  with_tool(() => {
    // An option that's added later has to be listed above.
    expect run_command("--help").stdout.lines().filter_map(line => {
      [name, value, ..] = line.words().list() else return none
      if name.starts_with("--") and value == value.upper_ascii() { "{name}" } else { none }
    }) == values.keys()

    write_file("answers.csv", number_header)
    expect run_command(once).exit_code == 1
    expect run_command("{repeat} {once}") == refusal_as_repeated(option)
    expect run_command("{once} --csv {repeat}") == refusal_as_repeated(option)
  })
}

test "--csv may be repeated, since that drops nothing" with scenarios {
  with_tool(() => {
    expect run_on([night_of_two_replies], "--csv --csv") == run_on([night_of_two_replies], "--csv")
  })
}

test "--help says that the uncertainty has to cover clock corrections" with scenarios {
  with_tool(() => {
    expect run_command("--help").stdout
      .words()
      .list()
      .join(" ")
      .contains("it has to cover clock corrections too")
  })
}
