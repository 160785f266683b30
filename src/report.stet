// Writes an audit as a report, or as a spreadsheet of its writes.
import unicode
import ./audit { Audit }
import ./entries { Duty, Entry }
import ./fates { Fate, Reason }
import ./history { Branch, BranchId, History, Leader }
import ./periods { Certainty, Incident }
import ./sheet { Column }
import ./twins { Caution }
import ./warnings { Warning }

// In characters. A longer reference would pad every row of its department.
const max_aligned_reference = 64

// The top of the report: the totals, and any warnings.
pub fn overview(found: Audit) -> Text {
  var out = summary(found)
  if not found.warnings.is_empty() {
    lines = found.warnings.map(warning => "  {warning_text(found.history, warning)}\n")
    out += section("WARNINGS", lines.sorted().join(""))
  }

  out
}

pub fn text(found: Audit) -> Text {
  var out = overview(found)
  out += section("BRANCHES", branch_table(found))
  out += section("PERIODS WITH TWO LEADERS OR NONE", columns(found.incidents.map(incident_row)))
  for status in Status.all {
    if found.has_answers and status is :surviving {
      resent = found.acknowledged.filter(entry => entry.is_resent)
      out += section("RESENT: don't send these again", by_department(found, resent))
    }

    entries =
      found.acknowledged.filter(entry => status_of(entry.fate) == status and not entry.is_resent)
    out += section(status.heading, by_department(found, entries))
  }

  if not found.unacknowledged.is_empty() {
    heading = "NOT ACKNOWLEDGED: no log shows that the sender was told these were saved"
    out += section(heading, by_department(found, found.unacknowledged))
  }

  out
}

// Has a row for each acknowledged write, in order of sequence number.
pub fn spreadsheet(found: Audit) -> Text {
  printed = sheet.printed_columns(found.has_answers)
  var writer = sheet.new_writer(printed)
  writer.write_row(printed.map(column => "{column.name}"))
  var out = "\u{feff}{writer.take_text()}"  // Excel needs this mark to read UTF-8.
  for entry in found.acknowledged {
    writer.write_row(printed.map(column => sheet_cell(found, entry, column)))
    out += writer.take_text()
  }

  out
}

fn sheet_cell(found: Audit, entry: Entry, column: Column) -> Text {
  branch = found.history.branches[entry.position.branch].name
  match column {
    :status => status_of(entry.fate).name
    :department => entry.write.sender.department
    :reference => entry.write.sender.reference
    :server => branch.server
    :term => "{branch.term}"
    :seq => "{entry.position.seq}"
    :time => "{entry.write.time}"
    :note => remarks(found, entry).join("; ")
    :found => entry.was_found.map(is_found => if is_found { "yes" } else { "no" }) else ""
    :resent => if entry.is_resent { "yes" } else { "" }
  }
}

table Status   | heading: Str {
  stranded     | "STRANDED: these departments must resend these writes"
  undetermined | "UNDETERMINED: look for these in the database, and resend any that are missing"
  surviving    | "SURVIVING: nothing to do"
}

table status_of(fate: Fate) -> Status {
  :stranded        => :stranded
  :undetermined(_) => :undetermined
  :surviving       => :surviving
}

table action(duty: Duty) -> Str {
  :resend              => "resend"
  :look_up             => "look up"
  :check_for_duplicate => "check for a duplicate"
}

table explain(reason: Reason) -> Str {
  :unconfirmed    => "no confirmation shows whose write the survivor holds at this number"
  :rival_branches => "the survivor may hold this branch or another at this number"
  :not_held       => "no server is known to still hold the surviving branch as far as this number"
}

table describe(certainty: Certainty) -> Str {
  :certain                  => "certain"
  :possible(:clocks)        => "possible: within the clock uncertainty"
  :possible(:silent_leader) => "possible: a leader was silent, and may have been down"
  :possible(:missing_log)   => "possible: a leader's log is missing or incomplete"
}

fn section(heading: Str, body: Str) -> Text {
  "\n{heading}\n{if body.is_empty() { "  none\n" } else { body }}"
}

// The empty first column indents the table.
fn columns(take lines: List<List<Text>>) -> Text {
  for edit cells in lines { cells.insert(0, "") }
  unicode.format_table(lines, [])
}

fn summary(found: Audit) -> Text {
  two_leaders = found.incidents.filter(incident => incident.leaders is :two(_, _))
  no_leader = found.incidents.filter(incident => incident.leaders is :nobody)
  """
    Surviving branch: {survivor_text(found)}
    Acknowledged writes: {found.acknowledged.size} ({fate_counts(found.acknowledged)})
    {to_do_lines(found)}Periods with two leaders: {certainty_counts(two_leaders)}
    Periods with no leader: {certainty_counts(no_leader)}
    Times are in UTC. Two servers' clocks may differ by up to {uncertainty_text(found)}.

    """
}

fn uncertainty_text(found: Audit) -> Text {
  step = found.history.largest_step
  if step == 0s { return "{found.uncertainty}" }
  "{found.uncertainty} ({found.stated_uncertainty} stated, plus a step back of {step})"
}

fn to_do_lines(found: Audit) -> Text {
  if not found.has_answers { return "" }
  counts = Duty.all.map(duty => "{found.duty_count(duty)} to {action(duty)}")
  var out = "Still to do: {counts.join(", ")}\n"
  suggested = found.next_lookups()
  for entry in suggested.sorted_by(it => warning_prefix(found.history, it.position.branch)) {
    sender = entry.write.sender
    label = found.history.label(entry.position)
    out += "Look up next: {label} ({sender.department}, {sender.reference})\n"
  }

  out
}

fn survivor_text(found: Audit) -> Text {
  names = found.survivors.map(id => "{found.history.branches[id].name}").sorted()
  [name] = names else return "undetermined, {names.join(" or ")} (name it with --survivor)"
  if found.is_survivor_stated { "{name} (as stated by --survivor)" } else { name }
}

fn fate_counts(entries: [Entry]) -> Text {
  Status.all
    .map(status => "{entries.count(entry => status_of(entry.fate) == status)} {status.name}")
    .join(", ")
}

fn certainty_counts(incidents: [Incident]) -> Text {
  certain = incidents.count(incident => incident.period.certainty is :certain)
  "{certain} certain, {incidents.size - certain} possible"
}

fn warning_text(logged: History, warning: Warning) -> Text {
  problem = match warning.concern {
    :no_promotion => "its leader's log is missing, so its writes and overlaps can't be listed"
    :missing_writes(count, first) => "no row shows {count} of its writes, starting with #{first}"
    :unknown_start(seq) => "it starts after #{seq}, which no log shows being written by then"
    :log_stops => "its log stops while it's leading, so later writes may be missing"
    :confirmed_early(lead) =>
      "a confirmation is {lead} early, so the clocks differ more than stated"
    :unlikely_survivor => "it's the stated survivor, but the logs point to another branch"
    :nobody_leads => "nobody leads when the logs end, so its writes may yet be lost"
    :acks_in_doubt(count) => {
      writes = count.with_noun("write")
      "it logged no demotion, so a crash may have lost the ack for {writes} not known to survive"
    }
  }

  warning_prefix(logged, warning.branch) + problem
}

// Warnings are sorted as text, so this also decides the order of their branches, and of the writes
// to look up. The colon puts a/10 before a/1.
fn warning_prefix(logged: History, id: BranchId) -> Text { "{logged.branches[id].name}: " }

fn branch_table(found: Audit) -> Text {
  branches = found.history.branches.sorted_by(branch => {
    (
      branch.leader?.tenure.start else branch.last_sign_of_life(),
      branch.name.server[..],
      branch.name.term,
    )
  })

  header: List<Text> = ["branch", "promoted", "led until", "starts after"]
  columns([header] + branches.map(branch => branch_row(found.history, branch)))
}

fn branch_row(logged: History, branch: Branch) -> List<Text> {
  leader = branch.leader else return ["{branch.name}", "unknown", "unknown", "unknown"]
  tenure = leader.tenure
  ending = if branch.was_demoted { "demoted" } else { "or later" }
  ["{branch.name}", "{tenure.start}", "{tenure.last_seen} ({ending})", fork_text(logged, leader)]
}

fn fork_text(logged: History, leader: Leader) -> Text {
  held = leader.held else return "#{leader.base}, from before its log begins"
  if held.seq == leader.base { return logged.label(held) }
  "#{leader.base}, last known to hold {logged.label(held)}"
}

fn incident_row(incident: Incident) -> List<Text> {
  period = incident.period
  leaders = match incident.leaders {
    :two(first, second) => "two leaders, {first} and {second}"
    :nobody => "no leader"
  }

  until = if period.end is some(end) {
    "{end} ({end - period.start})"
  } else {
    "the end of the logs"
  }

  ["{period.start} to {until}", leaders, describe(period.certainty)]
}

fn by_department(found: Audit, entries: [Entry]) -> Text {
  var out = ""
  groups = entries.group_by(entry => entry.write.sender.department)
  for department in groups.keys().sorted() {
    group = groups[department]
    out += "{department}: {group.size.with_noun("write", "writes")}\n"
    out += write_table(found, group)
  }

  out
}

// A long reference and its note stay out of the table, and are added to the end of their line.
fn write_table(found: Audit, entries: [Entry]) -> Text {
  var rows = List<List<Text>>(), overflows = Map<Int, List<Text>>()
  for at, entry in entries {
    (label, time) = (found.history.label(entry.position), "{entry.write.time}")
    reference = entry.write.sender.reference
    notes = listed_notes(found, entry)
    if reference.char_count() > max_aligned_reference {
      rows.push([label, time])
      overflows[at] = [reference, notes]
    } else {
      rows.push([label, time, reference, notes])
    }
  }

  aligned = columns(rows)
  if overflows.is_empty() { return aligned }
  var out = ""
  for at, line in aligned.lines() {
    out += line
    out += if overflows.get(at) is some(cells) { columns([cells]) } else { "\n" }
  }

  out
}

fn listed_notes(found: Audit, entry: Entry) -> Text {
  var parts = remarks(found, entry)

  // These writes are under a heading that doesn't give their verdict.
  if entry.is_resent or not entry.write.is_acknowledged {
    parts.insert(0, status_of(entry.fate).name)
  }

  parts.join("; ")
}

fn remarks(found: Audit, entry: Entry) -> List<Text> {
  var parts = List<Text>()
  if entry.fate is :undetermined(reason) { parts.push(explain(reason)) }
  if entry.fate != entry.logged_fate { parts.push("settled by lookup") }
  if entry.duty() is :check_for_duplicate {
    parts.push("already resent: check for a duplicate")
  } else if entry.is_resent {
    parts.push("already resent")
  }

  for caution in found.twins.cautions(entry) { parts.push(caution_text(found.history, caution)) }

  parts
}

fn caution_text(logged: History, caution: Caution) -> Text {
  reason = match caution {
    :twin_survives(position) => "the same reference survives as {logged.label(position)}"
    :several_in_doubt(count) => "{count} stranded or undetermined writes share this reference"
    :twin_has_no_ack => "a write with no ack shares this reference"
  }

  "check first: {reason}"
}
