// Options that are missing or repeated, and --help.
import server/scenarios { CommandResult, run_command, write_file }
import ../main { refusal, run_on, with_tool }
import ../samples { number_header, reference_header }
import ./nights

test "a log and a clock uncertainty that isn't negative are required" with scenarios {
  arguments = each("a.csv", "--clock-uncertainty 2s", "--clock-uncertainty=-1s a.csv")
  with_tool(() => { expect run_command(arguments).exit_code == 2 })
}

test "--help says that the uncertainty has to cover clock corrections" with scenarios {
  with_tool(() => {
    expect run_command("--help").stdout
      .words()
      .list()
      .join(" ")
      .contains("it has to cover clock corrections too")
  })
}

fn refusal_as_repeated(option: Str) -> CommandResult {
  refusal("{option} was given more than once")
}

test "a second file of answers is refused" with scenarios {
  lines = nights.one_undetermined_one_stranded.lines
  with_tool(() => {
    write_file("pharmacy.csv", "{reference_header}Pharmacy,RX-2,,yes\n")
    write_file("radiology.csv", "{reference_header}Radiology,IMG-1,yes,\n")
    expect run_on(lines, "--answers pharmacy.csv --answers radiology.csv")
      == refusal_as_repeated("--answers")
  })
}

test "each option that takes a value is refused if it's repeated, however it's written"
    with scenarios {
  values: Map<Text, List<Text>> = Map.of_pairs([
    ("--clock-uncertainty", ["2s", "3s"]),
    ("--survivor", ["db-a/9", "db-b/8"]),
    ("--answers", ["answers.csv", "missing.csv"]),
  ])
  option = values.keys()[each(0..values.size)]
  repeat = "{option}{each(" ", "=")}{values[option][each(0, 1)]}"
  once = values.map((name, given) => "{name} {given[0]}").join(" ") + " a.csv b.csv"
  with_tool(() => {
    // An option that's added later has to be listed above.
    expect run_command("--help").stdout.lines().filter_map(line => {
      [name, value, ..] = line.words().list() else return none
      if name.starts_with("--") and value == value.upper_ascii() { "{name}" } else { none }
    }) == values.keys()

    write_file("answers.csv", number_header)
    expect run_command(once).exit_code == 1
    expect run_command("{repeat} {once}") == refusal_as_repeated(option)
    expect run_command("{once} --csv {repeat}") == refusal_as_repeated(option)
  })
}

test "--csv may be repeated, since that drops nothing" with scenarios {
  lines = nights.one_undetermined_one_stranded.lines
  with_tool(() => {
    expect run_on(lines, "--csv --csv") == run_on(lines, "--csv")
  })
}
