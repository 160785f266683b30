// failovers --clock-uncertainty DURATION LOG...
import cli
import io
import system
import ./answers { Answers }
import ./audit { Uncertainty }
import ./cells { BadRow }
import ./history { BranchId, History }
import ./rebuild { Rebuilder }
import ./report

// Rebuilds database failovers from the servers' logs, and lists the writes that were stranded.
data Options {
  logs: Logs,
  // the most by which two servers' clocks differ, as in 2s; it has to cover clock corrections too
  clock_uncertainty: Uncertainty,
  survivor: Text?,     // the branch that's in use now, if the logs can't tell
  answers: cli.File?,  // a CSV of the writes that were looked up or resent
  csv: Bool,           // print the acknowledged writes as CSV, and the totals on standard error
}

type Logs = List<cli.File> where it.size > 0

Options is cli.Cli { logs as "LOG", survivor as "--survivor SERVER/TERM" }

data Refusal { message: Text }

// A copy may stop inside a character. That's let through here, to be refused as truncated.
fn read_text(path: Path) -> Text {
  bytes = io.read(path)
  if bytes.trim_partial_char().utf8() is none { fail io.error(path, :not_utf8) }
  bytes.utf8_lossy()
}

fn read_file(file: cli.File) -> Text {
  read_text(file.path()) catch e { fail Refusal { message: "{e}" } }
}

fn refusal_of(file: cli.File, row: BadRow) -> Refusal {
  Refusal { message: "{file.text()}:{row.line}: {row.problem}" }
}

fn read_history(options: Options) -> History {
  var rebuilder = Rebuilder(options.clock_uncertainty)
  for file in options.logs {
    text = read_file(file)
    rebuilder.add_log(text) catch e { fail refusal_of(file, e) }
  }

  rebuilder.finish() catch e {
    fail Refusal {
      message: match e {
        :no_rows => "the logs have no rows"
        :own_ancestor(name) => "the logs contradict each other: {name} descends from itself"
      },
    }
  }
}

fn find_survivor(options: Options, logged: History) -> BranchId? {
  name = try options.survivor
  id = logged.branches.find_where(branch => "{branch.name}" == name)
    else fail Refusal { message: "--survivor must be a branch in the logs, as SERVER/TERM" }
  id
}

fn read_answers(options: Options, logged: History) -> Answers? {
  file = try options.answers
  text = read_file(file)
  answers.parse(text, logged) catch e { fail refusal_of(file, e) }
}

fn run(options: Options) -> u8 {
  // The exit code is only 0 if the audit found nothing amiss, and its report was written in full.
  claim if succeeds and result == 0 {
    (last audit.examine returned found and audit.is_all_clear(found)) and io.with_stdout returned _
  }

  logged = read_history(options)
  stated_survivor = find_survivor(options, logged)
  answers_file = read_answers(options, logged)
  found = audit.examine(logged, options.clock_uncertainty, stated_survivor, answers_file) catch e {
    fail refusal_of(options.answers else panic("only answers can be refused"), e)
  }

  if options.csv { io.print_error(report.overview(found).trim_end()) }
  output = if options.csv { report.spreadsheet(found) } else { report.text(found) }
  io.with_stdout(add => add(output)) catch e {
    return io.report(3, "failovers: the report is incomplete: {e}")
  }

  if found.needs_attention() { 1 } else { 0 }
}

fn main() -> u8 {
  options = cli.read<Options>("failovers", reject_repeats: true) catch e {
    if e.reason is :repeated {
      return io.report(2, "failovers: {e.name} was given more than once")
    }

    return cli.report(e)
  }

  run(options) catch e { io.report(2, "failovers: {system.unquoted_line(e.message)}") }
}
