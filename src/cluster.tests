// A simulated cluster whose servers really hold data, and log only some of what they do. It knows
// nothing about branches: a write survived if its reference is in the last leader's data.
import random
import ./rows { BranchName }
import ./samples

// What's missing from one server's log.
pub type Loss = nothing | whole_log | log_start | log_end | acks_at_crashes

pub data Faults {
  late_confirmations: Bool = false,  // A standby gets ahead of its log.
  unlogged_rewinds: Bool = false,    // A standby drops data, or changes leader, and doesn't log it.
  loss: Loss = :nothing,
  unsettled: Bool = false,   // Servers die for good, and nobody tidies up in the morning.
  old_writes: Size = 0,      // The first leader starts with this many, and a standby with any part.
  joint_step: Bool = false,  // Clocks keep their skews, but may all step back before one promotion.
}

// No two writes have the same reference. `branch` is written as in "s0/1".
pub data Sent { reference: Text, department: Text, branch: Text, seq: Int }

pub data Night {
  logs: List<Text>,
  acknowledged: List<Sent>,  // The writes whose acknowledgement is in those logs.
  on_named_branches: List<Sent>,  // All that were acknowledged on a branch that those logs name.
  in_doubt: List<Sent>,  // The writes that they show with no ack, on a branch with no demotion.
  survivor: Text,  // The branch that's in use afterward.
  kept: List<Text>,  // The references in its data.
  old_writes: Size,  // How many writes were made before the logs begin.
}

pub fn Night.has_kept_all(self, writes: [Sent]) -> Bool {
  writes.all(sent => @kept.has(sent.reference))
}

const departments: List<Text> = ["Lab", "lab", "Lab, north", `Ward "B": 2`, "Röntgen"]

// What a row is about. A Text here is a branch.
type Subject = promotion(Text) | confirmation(Text) | write(Sent) | ack(Sent) | demotion(Text)

data Line { text: Text, subject: Subject }

data Node {
  name: Text,
  skew: Int,
  stored: List<Text> = [],
  logged: List<Text> = [],     // What it stored when its log last placed its data.
  term: Int = 0,               // Each server counts for itself, so terms often collide.
  source: BranchName? = none,  // The term whose history it stores.
  is_leader: Bool = false,
  is_dead: Bool = false,
  led_until: Int? = none,    // When it last stopped leading.
  is_standby: Bool = false,  // It has copied from another server since it last led.
  log: List<Line> = [],
  switched_onto: List<Text> = [],  // Its last write, at each promotion after an unlogged switch.
}

fn Node.branch(self) -> Text { "{@name}/{@term}" }

fn Node.record(edit self, text: Str, subject: Subject) { @log.push(Line { text, subject }) }

fn Node.promote(edit self, now: Int) {
  common = min(@stored.size, @logged.size)
  if @stored[..common] != @logged[..common] { @switched_onto.extend(@stored.last_items(1)) }
  @term += 1
  @source = BranchName { server: @name, term: @term }
  @is_leader = true
  @is_standby = false
  @logged = @stored
  @record(samples.promote(now + @skew, @name, @term, @stored.size), :promotion(@branch()))
}

fn Node.demote(edit self, now: Int) {
  if not @is_leader { return }
  @record(samples.demote(now + @skew, @name, @term), :demotion(@branch()))
  @is_leader = false
  @led_until = now
}

fn Node.die(edit self, now: Int) {
  if @is_leader { @led_until = now }
  @is_leader = false
  @is_dead = true
}

fn Node.write(edit self, now: Int, department: Str, reference: Str, is_acknowledged: Bool) {
  @stored.push(reference)
  @logged.push(reference)
  seq = @stored.size
  sender = `"` + department.replace(`"`, `""`) + `",` + reference
  sent = Sent { reference, department, branch: @branch(), seq }
  @record(samples.write(now + @skew, @name, @term, seq, sender), :write(sent))
  if is_acknowledged {
    @record(samples.ack(now + @skew, @name, @term, seq), :ack(sent))
  }
}

// A leader that does this has crashed, and come back as a standby. The other server may be a
// standby too, and may even hold a term that this one led.
fn Node.copy_from(edit self, now: Int, other: Node, size: Int, faults: Faults?) {
  source = other.source else return
  copied = copy other.stored[..size]
  is_rewind = copied.first_items(@stored.size) != @stored
  is_unlogged = faults is some(on)
    and if is_rewind { on.unlogged_rewinds } else { on.late_confirmations }

  // Nobody could notice an unlogged change that ends at the very number that was last logged.
  if @is_leader or not is_unlogged or size == @logged.size {
    row = samples.replicated(now + @skew, @name, source.server, source.term, size)
    @record(row, :confirmation("{source}"))
    @logged = copied
  }

  @stored = copied
  @source = source
  if @is_leader { @led_until = now }
  @is_standby = true
  @is_leader = false
}

pub fn run_night(seed: Int, faults: Faults) -> Night {
  var rng = random.new(seed), now = 0
  var nodes =
    List.filled_by(rng.between(2, 4), n => Node { name: "s{n}", skew: rng.between(-1, 1) })
  if faults.old_writes > 0 {
    for at in 0..nodes.size {
      size = if at == 0 { faults.old_writes } else { rng.between(0, faults.old_writes) }
      nodes[at].stored = List.filled_by(size, n => "old{n}")
    }
  }

  nodes[0].promote(now)
  if faults.old_writes > 0 { now += 5 }  // It had been leading for a while.
  for step in 0..rng.below(120) {
    now += rng.below(3)
    other = copy nodes[rng.below(nodes.size)]
    is_last_alive = nodes.count(node => not node.is_dead) == 1
    edit node = nodes[rng.below(nodes.size)]
    if node.is_dead { continue }

    // Its clock is corrected, or drifts.
    if not faults.joint_step and rng.chance(0.1) { node.skew = rng.between(-1, 1) }
    match rng.below(21) {
      0 => {
        // A leader that restarts may have lost its last write.
        if node.is_leader and faults.unlogged_rewinds and rng.chance(0.5) { _ = node.stored.pop() }
        node.promote(now)
      }
      1 => node.demote(now)
      2..=11 => if node.is_leader {
        node.write(now, departments[rng.below(departments.size)], "w{step}", rng.chance(0.9))
      }
      12 => if faults.unsettled and not is_last_alive and rng.chance(0.3) { node.die(now) }
      else => if (other.is_leader or (not other.is_dead and rng.chance(0.3)))
          and other.name != node.name
          and (not node.is_leader or rng.chance(0.2)) {
        size = max(other.stored.size - rng.below(3), 0)
        node.copy_from(now, other, size, if rng.chance(0.5) { faults } else { none })
      }
    }
  }

  rng.shuffle(edit nodes)
  witness_log = if faults.joint_step { hand_over_in_a_step(edit nodes, now, faults) } else { [] }
  if faults.unsettled {
    leave_unsettled(edit nodes, edit rng, now)
  } else {
    settle(edit nodes, now)
  }

  survivor = nodes[0].branch()
  kept = nodes[0].stored
  rng.shuffle(edit nodes)
  var given = copy nodes
  given[0].log = what_is_left(nodes[0].log, faults.loss, edit rng)
  if is_misleading(given, survivor) { given = nodes }
  rows = subjects(given)
  Night {
    logs: given.map(node => node.log.map(line => line.text).join("")) + witness_log,
    acknowledged: acknowledgements(rows),
    on_named_branches: acknowledgements(subjects(nodes))
      .filter(sent => is_named(sent.branch, rows)),
    in_doubt: logged_writes(rows)
      .filter(sent => not (rows.has(:ack(sent)) or rows.has(:demotion(sent.branch)))),
    survivor,
    kept,
    old_writes: faults.old_writes,
  }
}

// A leader writes, and the first server copies that and is promoted, just as every clock steps back
// by 2s. Returns the log of one more server, which has a row on each side of the step.
fn hand_over_in_a_step(edit nodes: [Node], now: Int, faults: Faults) -> List<Text> {
  leader = nodes.find_last_where(node => node.is_leader) else return []
  if leader == 0 or nodes[0].is_dead { return [] }
  nodes[leader].write(now, "Lab", "handed-over", true)
  source = copy nodes[leader]
  nodes[0].copy_from(now, source, source.stored.size, faults)
  for edit node in nodes { node.skew -= 2 }
  nodes[0].promote(now)
  [now, now - 2].map(time => samples.replicated(time, "witness", "s0", 1, 0))
}

fn subjects(nodes: [Node]) -> List<Subject> {
  nodes.flat_map(node => node.log.map(line => line.subject))
}

fn logged_writes(rows: [Subject]) -> List<Sent> {
  rows.filter_map(row => if row is :write(sent) { sent } else { none })
}

fn acknowledgements(rows: [Subject]) -> List<Sent> {
  rows.filter_map(row => if row is :ack(sent) { sent } else { none })
}

fn is_named(branch: Str, rows: [Subject]) -> Bool {
  rows.has(:promotion(branch)) or rows.has(:confirmation(branch))
}

fn what_is_left(log: [Line], loss: Loss, edit rng: random.Rng) -> List<Line> {
  cut = rng.between(0, log.size)
  match loss {
    :nothing => log
    :whole_log => []
    :log_end => log[..cut]
    :acks_at_crashes => without_acks_at_crashes(log)
    :log_start => {
      // A log that begins partway through a term is refused, so its user starts it at the next
      // role.
      rest = log[cut..]
      rest[
        (rest.find_where(line => line.subject is :promotion(_) | :confirmation(_)) else rest.size)..
      ]
    }
  }
}

// A term that ends with an ack ended in a crash, which came after the sender was told and before
// the row was saved.
fn without_acks_at_crashes(log: [Line]) -> List<Line> {
  var left = List<Line>()
  for at, line in log {
    term_goes_on = log.get(at + 1) is some(next) and next.subject is :write(_) | :demotion(_)
    if term_goes_on or line.subject is not :ack(_) { left.push(line) }
  }

  left
}

// Whether the loss is one of the two that README.md says can make the report wrong: no row names
// the survivor, or a standby switched unlogged onto a write that no row shows. The second does no
// harm if a confirmation shows that a promotion is missing.
fn is_misleading(given: [Node], survivor: Str) -> Bool {
  rows = subjects(given)
  is_loss_shown = rows.any(row => row is :confirmation(branch) and not rows.has(:promotion(branch)))
  shown = logged_writes(rows).map(sent => sent.reference)
  is_switch_hidden =
    given.any(node => node.switched_onto.any(reference => not shown.has(reference)))
  not is_named(survivor, rows) or (is_switch_hidden and not is_loss_shown)
}

// Leaves the first server in charge. It writes once more, late enough for any clock to show that it
// outlived the others: by more than their skew, the uncertainty and a step back, of 2s each.
fn settle(edit nodes: [Node], now: Int) {
  for at in 1..nodes.size { nodes[at].demote(now) }
  if not nodes[0].is_leader { nodes[0].promote(now) }
  nodes[0].write(now + 7, "Lab", "last", true)
}

// Each leader carries on, is demoted or dies. The server that's in use afterward is put first: any
// that still leads, or else the last to have led if it has kept its data, or else one that has to
// be promoted.
fn leave_unsettled(edit nodes: [Node], edit rng: random.Rng, start: Int) {
  var now = start
  for at in 0..nodes.size {
    now += rng.below(3)
    match rng.below(3) {
      0 => nodes[at].demote(now)
      1 => if nodes.count(node => not node.is_dead) > 1 { nodes[at].die(now) }
      else => {}
    }
  }

  last_led = nodes.filter_map(node => node.led_until).max()
  in_use = nodes.find_where(node => node.is_leader) else nodes.find_where(
    node => not (node.is_dead or node.is_standby)
      and last_led is not none
      and node.led_until == last_led
  )
  nodes.swap(0, in_use else nodes.find_where(node => not node.is_dead) else panic("one is alive"))
  if in_use is none { nodes[0].promote(now) }
}
