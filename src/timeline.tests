// Plays out who really led when, and writes the logs that the servers would have left. Times are in
// true seconds. Each clock is ahead by between nothing and the uncertainty, and may jump about.
import random
import ./rows { BranchName }
import ./samples

pub type Node = a | b | c
pub type Seconds = Int where 0 <= it <= 5

pub type Action =
  | lead_or_write
  | promote
  | demote
  | crash   // It stops leading and logs nothing. It may never be heard from again.
  | follow  // It copies from the latest term of another server.
  | set_clock(Seconds)

pub data Step { node: Node, action: Action, pause: Seconds }

pub data Term {
  name: BranchName,
  start: Int,
  last_row: Int,
  end: Int? = none,
  end_logged: Int? = none,  // When its log first showed that it was over.
  seq: Int = 0,
}

pub fn Term.leads_in(self, second: Int) -> Bool { @start <= second < (@end else second + 1) }

pub data Timeline {
  now: Int = 0,
  terms: List<Term> = [],
  lines: List<Text> = [],
  // The seconds between two terms of one server, if its clock stepped back and hid them all.
  hidden: List<Int> = [],
  largest_step: Int = 0,  // The most by which a row's time is before an earlier one of its server.
}

data ServerClock { ahead: Int, highest: Int = 0, at_last_leading_row: Int = 0 }

pub fn play(steps: [Step], skews: [Seconds; 3], uncertainty: Seconds) -> Timeline {
  var played = Timeline {}
  var clocks = skews.map(skew => ServerClock { ahead: skew % (uncertainty + 1) })
  played.take_steps(steps, edit clocks, uncertainty)
  played
}

fn Timeline.take_steps(edit self, steps: [Step], edit clocks: [ServerClock], uncertainty: Seconds) {
  for step in steps {
    edit clock = clocks[Int(step.node)]
    if step.action is :set_clock(skew) { clock.ahead = skew % (uncertainty + 1) }
    @act(step.node.name, step.action, edit clock)
    @now += step.pause
  }
}

// A short night, in which one slip isn't covered up by all that follows it.
pub fn draw(seed: Int, uncertainty: Seconds) -> Timeline {
  var rng = random.new(seed)
  steps = draw_steps(edit rng)
  play(steps, [rng.below(6), rng.below(6), rng.below(6)], uncertainty)
}

// A short night in which every clock is further ahead by `largest_step`, until they all step back
// at once. A fourth server logs a row on each side of that.
pub fn draw_corrected(seed: Int, uncertainty: Seconds) -> Timeline {
  var rng = random.new(seed)
  steps = draw_steps(edit rng).filter(step => step.action is not :set_clock(_))
  (corrected_at, size) = (rng.between(1, steps.size), rng.between(0, uncertainty))
  var played = Timeline { largest_step: size }, clocks = [ServerClock { ahead: size }; 3]
  for edit clock in clocks { clock.ahead += rng.between(0, uncertainty) }
  played.take_steps(steps[..corrected_at], edit clocks, uncertainty)
  first = played.terms[0].name
  for shown in [played.now + size, played.now] {
    played.lines.push(samples.replicated(shown, "witness", first.server, first.term, 0))
  }

  for edit clock in clocks { clock.ahead -= size }
  played.take_steps(steps[corrected_at..], edit clocks, uncertainty)
  played
}

fn draw_steps(edit rng: random.Rng) -> List<Step> {
  var steps = List<Step>()
  for count in 0..rng.between(1, 20) {
    actions: [Action; 7] = [
      :promote,
      :lead_or_write,
      :lead_or_write,
      :demote,
      :crash,
      :follow,
      :set_clock(rng.below(6)),
    ]
    action = actions[if count == 0 { 0 } else { rng.below(actions.size) }]
    steps.push(Step { node: Node.all[rng.below(3)], action, pause: rng.below(6) })
  }

  steps
}

fn Timeline.act(edit self, server: Str, action: Action, edit clock: ServerClock) {
  shown = @now + clock.ahead
  latest = @terms.find_last_where(term => term.name.server == server)
  leading = if latest is some(at) and @terms[at].end is none { at } else { none }
  match action {
    :lead_or_write | :demote if leading is some(at) => {
      edit term = @terms[at]
      term.last_row = @now
      if action is :demote {
        @lines.push(samples.demote(shown, server, term.name.term))
        @end_term(latest)
      } else {
        term.seq += 1
        @lines.push(samples.write(shown, server, term.name.term, term.seq))
      }

      clock.at_last_leading_row = max(clock.highest, shown)
    }
    :lead_or_write | :promote => {
      if latest is some(at) and shown <= clock.at_last_leading_row {
        for second in @terms[at].last_row..@now { @hidden.push(second) }
      }

      @end_term(latest)
      name = BranchName { server, term: @terms.size }
      @lines.push(samples.promote(shown, server, name.term, 0))
      @terms.push(Term { name, start: @now, last_row: @now })
      clock.at_last_leading_row = max(clock.highest, shown)
    }
    :follow => {
      source = (@terms.last_where(term => term.name.server != server) else return).name
      @lines.push(samples.replicated(shown, server, source.server, source.term, 0))
      @end_term(latest)
    }
    :crash => {
      if leading is some(at) { @terms[at].end = @now }
      return
    }
    :demote | :set_clock(_) => return
  }

  @largest_step = max(@largest_step, clock.highest - shown)
  clock.highest = max(clock.highest, shown)
}

fn Timeline.end_term(edit self, at: Size?) {
  edit term = @terms[at else return]
  term.end = term.end else @now
  term.end_logged = term.end_logged else @now
}
