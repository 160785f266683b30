// Runs the real main on a simulated machine. This file has the helpers for that, and README.md's
// examples. The other tests of the whole command are in command/, a subject to a file.
import server/scenarios { CommandResult, run_command, write_file }
import ./samples { log_of, mixed_header, number_header, reference_header }

const log_a: Str = embed "../example/db-a.csv"
const log_b: Str = embed "../example/db-b.csv"
const example_report: Str = embed "../example/report.txt"

// The machine has README.md's example as a.csv and b.csv.
pub fn with_tool(scene: fn()) {
  scenarios.run(main, autostart: false, files: [("a.csv", log_a), ("b.csv", log_b)], scene)
}

// Runs the command on log.csv, which has these rows, and on answers.csv if there are answers.
pub fn run_on(
  lines: [Text],
  options: Str = "",
  answers: Str? = none,
  uncertainty: Str = "2s",
) -> CommandResult {
  write_file("log.csv", log_of(lines))
  command = "--clock-uncertainty {uncertainty} log.csv {options}"
  sheet = answers else return run_command(command)
  write_file("answers.csv", sheet)
  run_command("{command} --answers answers.csv")
}

// A refusal prints one line, and no report.
pub fn refusal(message: Str) -> CommandResult {
  CommandResult { exit_code: 2, stderr: "failovers: {message}\n" }
}

pub fn refusal_as_truncated(file: Str, line: Int) -> CommandResult {
  problem = "the last line has no line end, so the file may be truncated; if it's whole, add one"
  refusal("{file}:{line}: {problem}")
}

// The lines of the section whose heading begins so.
pub fn lines_under(heading: Str, printed: Str) -> List<Text> {
  section = printed.split_text("\n\n").first_where(part => part.starts_with(heading))
    else panic("the report has every heading")
  section.lines()[1..].filter(line => line != "  none").map(line => "{line}")
}

test "the example's report, whichever log comes first" with scenarios {
  files = each("a.csv b.csv", "b.csv a.csv")
  with_tool(() => {
    expect run_command("--clock-uncertainty 2s {files}")
      == CommandResult { exit_code: 1, stdout: example_report }
  })
}

test "README.md's follow-up goes from a header to the exit code 0" with scenarios {
  (answer_rows, to_do, exit_code) = each(
    ("", "2 to resend, 1 to look up", 1),
    ("db-a,7,102,yes,\ndb-a,7,103,,yes\n", "1 to resend, 0 to look up", 1),
    ("db-a,7,102,yes,\ndb-a,7,103,,yes\ndb-a,7,104,,yes\n", "0 to resend, 0 to look up", 0),
  )
  with_tool(() => {
    write_file("answers.csv", number_header + answer_rows)
    ran = run_command("--clock-uncertainty 2s --answers answers.csv a.csv b.csv")
    expect ran.stdout.lines()[2] == "Still to do: {to_do}, 0 to check for a duplicate"
    expect ran.exit_code == exit_code
  })
}

test "README.md's replies do the same as its rows by number" with scenarios {
  (replies, last_row, exit_code) = each<(Text, Str, Int)>(
    ("{reference_header}Pharmacy,RX-502,,yes\nRadiology,IMG-77,yes,\n", "", 1),
    (
      "{mixed_header},,,Pharmacy,RX-502,,yes\n,,,Radiology,IMG-77,yes,\ndb-a,7,104,,,,yes\n",
      "db-a,7,104,,yes\n",
      0,
    ),
  )
  command = "--clock-uncertainty 2s --answers answers.csv a.csv b.csv"
  with_tool(() => {
    write_file("answers.csv", replies)
    ran = run_command(command)
    expect ran.exit_code == exit_code
    write_file("answers.csv", "{number_header}db-a,7,102,yes,\ndb-a,7,103,,yes\n{last_row}")
    expect ran == run_command(command)
  })
}
