// How the writes are listed, mostly on simulated nights.
import csv
import server/scenarios
import ../audit
import ../cluster { Faults, Loss, Night }
import ../main { lines_under, run_on, with_tool }
import ../samples { at, demote, history_of }
import ./expected { unconfirmed }
import ./nights { a_writes, b_takes_over }

// One write, as the output shows it. `label` is as in "s0/1 #3".
data Listed { reference: Text, department: Text, label: Text, status: Text }

fn listed_in_report(printed: Str) -> List<Listed> {
  var listed = List<Listed>()
  for status in ["stranded", "undetermined", "surviving"] {
    var department = "", counts = Map<Text, Int>()
    for line in lines_under(status.upper_ascii(), printed) {
      if line.starts_with("  ") {
        [branch, seq, _, reference, ..] = line.words().list() else panic("a row has four cells")
        listed.push(Listed { reference, department, label: "{branch} {seq}", status })
        counts[department] -= 1
      } else {
        (name, some(count)) = line.cut_last(':') else panic("a department has a count")
        expect not counts.has(name)
        department = name
        counts[name] = count.words().first()?.to_int() else panic("a count is a number")
      }
    }

    expect counts.all((_, left) => left == 0)
  }

  listed.sorted_by(write => write.reference[..])
}

fn listed_in_csv(printed: Str) -> List<Listed> {
  listed = csv.rows(printed, ',')[1..].map(cells => {
    [status, department, reference, server, term, seq, _, _] = cells else panic("a row has 8 cells")
    Listed { reference, department, label: "{server}/{term} #{seq}", status }
  })

  listed.sorted_by(write => write.reference[..])
}

// What was really sent, with the fate that the audit gave it.
fn expected_listing(night: Night) -> List<Listed> {
  entries = audit.examine(history_of(night.logs), samples.uncertainty).acknowledged
  night.acknowledged.sorted_by(sent => sent.reference[..]).map(sent => {
    entry = entries.first_where(it => it.write.sender.reference == sent.reference)
      else panic("every acknowledged write has an entry")
    status = match entry.fate {
      :surviving => "surviving"
      :stranded => "stranded"
      :undetermined(_) => "undetermined"
    }

    label = "{sent.branch} #{sent.seq}"
    Listed { reference: sent.reference, department: sent.department, label, status }
  })
}

fn totals_line(listed: [Listed]) -> Text {
  counts = ["stranded", "undetermined", "surviving"].map(status => {
    "{listed.count(write => write.status == status)} {status}"
  })

  "Acknowledged writes: {listed.size} ({counts.join(", ")})"
}

test "both outputs list each write once, under its department, and never wrongly" with scenarios {
  faults = Faults {
    late_confirmations: true,
    unlogged_rewinds: true,
    loss: each(Loss.all),
    unsettled: true,
  }

  night = cluster.run_night(each(0..100), faults)
  expected = expected_listing(night)
  with_tool(() => {
    printed = run_on(night.logs)
    exported = run_on(night.logs, "--csv")
    expect listed_in_report(printed.stdout) == expected
    expect listed_in_csv(exported.stdout) == expected
    expect printed.stdout.lines()[1] == totals_line(expected)
    expect printed.stdout.starts_with(exported.stderr)
    expect exported.stderr.lines()[1] == totals_line(expected)
    expect exported.exit_code == printed.exit_code
    if printed.exit_code == 0 { expect night.has_kept_all(night.on_named_branches) }
    for write in expected {
      expect write.status != if night.kept.has(write.reference) { "stranded" } else { "surviving" }
    }
  })
}

test "with whole logs, the exit code is 0 just when nothing that may have been acked was lost"
    with scenarios {
  faults = Faults {}
  night = cluster.run_night(each(0..100), faults)
  with_tool(() => {
    expect run_on(night.logs).exit_code
      == if night.has_kept_all(night.acknowledged + night.in_doubt) { 0 } else { 1 }
  })
}

test "a reference of 65 characters doesn't widen its column" with scenarios {
  long = "L-" + "x".repeat(63)
  lines = [a_writes(["Lab,L-1", "Lab,{long}", "Lab,L-333"]), demote(120, "a", 1), b_takes_over(103)]
  with_tool(() => {
    ran = run_on(lines)
    expect ran.exit_code == 1
    expect lines_under("UNDETERMINED", ran.stdout) == [
      "Lab: 3 writes",
      "  a/1 #101  {at(60)}  L-1    {unconfirmed}",
      "  a/1 #102  {at(70)}  {long}  {unconfirmed}",
      "  a/1 #103  {at(80)}  L-333  {unconfirmed}",
    ]
  })
}
