// A simulated cluster whose servers really hold data, and log only some of what they do. It knows
// nothing about branches: a write survived if its reference is in the last leader's data.
import random
import ./samples

pub data Faults {
  late_confirmations: Bool = false,  // A standby gets ahead of its log.
  unlogged_rewinds: Bool = false,    // A standby drops data, or changes leader, and doesn't log it.
  lost_log: Bool = false,            // One server's log isn't given.
  unsettled: Bool = false,           // Servers die for good, and nobody tidies up in the morning.
}

// No two writes have the same reference. `branch` is written as in "s0/1".
pub data Sent { reference: Text, department: Text, branch: Text, seq: Int }

// `survivor` is the branch that's in use afterward, and `kept` has the references in its data.
pub data Night { logs: List<Text>, acknowledged: List<Sent>, survivor: Text, kept: List<Text> }

pub fn Night.has_kept_all(self, writes: [Sent]) -> Bool {
  writes.all(sent => @kept.has(sent.reference))
}

const departments: List<Text> = ["Lab", "lab", "Lab, north", `Ward "B": 2`, "Röntgen"]

data Node {
  name: Text,
  skew: Int,
  stored: List<Text> = [],
  logged_size: Int = 0,
  term: Int = 0,  // Each server counts for itself, so terms often collide.
  is_leader: Bool = false,
  is_dead: Bool = false,
  led_until: Int? = none,  // When it was demoted or died, if it has taken no role since.
  log: Text = "",
  acknowledged: List<Sent> = [],
}

fn Node.branch(self) -> Text { "{@name}/{@term}" }

fn Node.promote(edit self, now: Int) {
  @term += 1
  @is_leader = true
  @logged_size = @stored.size
  @log += samples.promote(now + @skew, @name, @term, @stored.size)
}

fn Node.demote(edit self, now: Int) {
  if not @is_leader { return }
  @log += samples.demote(now + @skew, @name, @term)
  @is_leader = false
  @led_until = now
}

fn Node.die(edit self, now: Int) {
  if @is_leader { @led_until = now }
  @is_leader = false
  @is_dead = true
}

fn Node.write(edit self, now: Int, department: Str, reference: Str, is_acknowledged: Bool) {
  @stored.push(reference)
  @logged_size = @stored.size
  sender = `"` + department.replace(`"`, `""`) + `",` + reference
  @log += samples.write(now + @skew, @name, @term, @stored.size, sender)
  if is_acknowledged {
    @log += samples.ack(now + @skew, @name, @term, @stored.size)
    @acknowledged.push(Sent { reference, department, branch: @branch(), seq: @stored.size })
  }
}

// A leader that does this has crashed, and come back as a standby.
fn Node.copy_from(edit self, now: Int, leader: Node, size: Int, faults: Faults?) {
  copied = copy leader.stored[..size]
  is_rewind = copied.first_items(@stored.size) != @stored
  is_unlogged = faults is some(on)
    and if is_rewind { on.unlogged_rewinds } else { on.late_confirmations }

  // Nobody could notice an unlogged change that ends at the very number that was last logged.
  if @is_leader or not is_unlogged or size == @logged_size {
    @log += samples.replicated(now + @skew, @name, leader.name, leader.term, size)
    @logged_size = size
  }

  @stored = copied
  @led_until = none
  @is_leader = false
}

pub fn run_night(seed: Int, faults: Faults) -> Night {
  var rng = random.new(seed), now = 0
  var nodes =
    List.filled_by(rng.between(2, 4), n => Node { name: "s{n}", skew: rng.between(-1, 1) })
  nodes[0].promote(now)
  for step in 0..rng.below(120) {
    now += rng.below(3)
    other = copy nodes[rng.below(nodes.size)]
    is_last_alive = nodes.count(node => not node.is_dead) == 1
    edit node = nodes[rng.below(nodes.size)]
    if node.is_dead { continue }
    if rng.chance(0.1) { node.skew = rng.between(-1, 1) }  // Its clock is corrected, or drifts.
    match rng.below(21) {
      0 => node.promote(now)
      1 => node.demote(now)
      2..=11 => if node.is_leader {
        node.write(now, departments[rng.below(departments.size)], "w{step}", rng.chance(0.9))
      }
      12 => if faults.unsettled and not is_last_alive and rng.chance(0.3) { node.die(now) }
      else => if other.is_leader
          and other.name != node.name
          and (not node.is_leader or rng.chance(0.2)) {
        size = max(other.stored.size - rng.below(3), 0)
        node.copy_from(now, other, size, if rng.chance(0.5) { faults } else { none })
      }
    }
  }

  rng.shuffle(edit nodes)
  if faults.unsettled {
    leave_unsettled(edit nodes, edit rng, now)
  } else {
    settle(edit nodes, now)
  }

  // Nobody could notice an unlogged rewind onto a server that no given log even names.
  lost = nodes.size - 1
  is_named = nodes[..lost].any(node => node.log.contains(nodes[lost].name))
  if faults.lost_log and (is_named or not faults.unlogged_rewinds) { nodes.truncate(lost) }
  survivor = nodes[0].branch()
  kept = nodes[0].stored
  rng.shuffle(edit nodes)
  Night {
    logs: nodes.map(node => node.log),
    acknowledged: nodes.flat_map(node => node.acknowledged),
    survivor,
    kept,
  }
}

// Leaves the first server in charge. It writes once more, late enough for any clock to show that it
// outlived the others.
fn settle(edit nodes: [Node], now: Int) {
  for at in 1..nodes.size { nodes[at].demote(now) }
  if not nodes[0].is_leader { nodes[0].promote(now) }
  nodes[0].write(now + 5, "Lab", "last", true)
}

// Each leader carries on, is demoted or dies. The server that's in use afterward is put first: any
// that still leads, or else the last to have led, or else one that has to be promoted.
fn leave_unsettled(edit nodes: [Node], edit rng: random.Rng, start: Int) {
  var now = start
  for at in 0..nodes.size {
    now += rng.below(3)
    match rng.below(3) {
      0 => nodes[at].demote(now)
      1 => if nodes.count(node => not node.is_dead) > 1 { nodes[at].die(now) }
      else => {}
    }
  }

  last_led = nodes.filter_map(node => node.led_until).max()
  in_use = nodes.find_where(node => node.is_leader) else nodes.find_where(
    node => not node.is_dead and last_led is not none and node.led_until == last_led
  )
  nodes.swap(0, in_use else nodes.find_where(node => not node.is_dead) else panic("one is alive"))
  if in_use is none { nodes[0].promote(now) }
}
