import ./audit
import ./samples { at, demote, history_of, promote, replicated, write }
import ./timeline { Node, Seconds, Step, Term, Timeline }

// Each incident as "two 10..20 certain", with the samples' uncertainty of two seconds.
fn found_in(lines: [Text]) -> List<Text> {
  incidents(history_of(lines), samples.uncertainty).map(incident => {
    period = incident.period
    kind = if incident.leaders is :nobody { "none" } else { "two" }
    end = if period.end is some(until) { "{(until - at(0)).seconds()}" } else { "" }
    why = if period.certainty is :possible(doubt) { doubt.name } else { "certain" }
    "{kind} {(period.start - at(0)).seconds()}..{end} {why}"
  })
}

test "a handover, on each side of the clock uncertainty" {
  (promoted, expected) = each<(Int, List<Text>)>(
    (7, ["two 7..10 certain"]),
    (8, ["two 8..10 clocks"]),
    (9, ["two 9..10 clocks", "none 9..10 clocks"]),
    (10, ["two 10..10 clocks", "none 10..10 clocks"]),
    (11, ["two 10..11 clocks", "none 10..11 clocks"]),
    (12, ["none 10..12 clocks"]),
    (13, ["none 10..13 certain"]),
  )
  expect found_in([
    promote(0, "a", 1, 0),
    demote(10, "a", 1),
    promote(promoted, "b", 2, 0),
    write(30, "b", 2, 1),
  ]) == expected
}

test "one leader alone has no incident, and never overlaps itself" {
  expect found_in([promote(0, "a", 1, 0), replicated(60, "b", "a", 1, 0)]) == []
  expect found_in([promote(0, "a", 1, 0), demote(5, "a", 1), promote(5, "a", 2, 0)]) == []
}

test "a leader that goes silent may be down, or may still lead" {
  crash =
    promote(0, "a", 1, 0) + write(5, "a", 1, 1) + promote(20, "b", 2, 1) + write(60, "b", 2, 2)
  expect found_in([crash]) == ["none 5..20 silent_leader", "two 20.. silent_leader"]
  expect found_in([crash, replicated(40, "a", "b", 2, 1)])
    == ["none 5..20 silent_leader", "two 20..40 silent_leader"]
  expect found_in([crash, write(30, "a", 1, 2), replicated(40, "a", "b", 2, 1)])
    == ["two 20..30 certain", "two 30..40 silent_leader"]
}

test "three leaders are reported in pairs, and the logs may end with none" {
  expect found_in([
    promote(0, "a", 1, 0) + demote(100, "a", 1),
    promote(10, "b", 2, 0) + demote(30, "b", 2),
    promote(20, "c", 3, 0) + demote(40, "c", 3),
    promote(60, "c", 4, 0) + demote(61, "c", 4),
  ])
    == [
      "two 10..30 certain", "two 20..40 certain", "two 20..30 certain", "two 60..61 clocks",
      "none 100.. certain",
    ]
}

test "a gap is only possible if a leader's log is missing" {
  expect found_in([
    promote(0, "a", 1, 0),
    demote(10, "a", 1),
    replicated(30, "a", "b", 2, 5),
    promote(50, "a", 3, 5),
  ]) == ["none 10..50 missing_log"]
  expect found_in([promote(0, "a", 1, 0), demote(10, "a", 1), promote(50, each("a", "c"), 3, 5)])
    == ["none 10..50 missing_log"]
}

test "that's so even if another branch reaches the missing leader's number later" {
  expect found_in([
    promote(0, "a", 1, 0) + demote(10, "a", 1),
    promote(50, "c", 3, 1) + demote(60, "c", 3),
    promote(70, "a", 4, 0) + write(80, "a", 4, 1),
  ]) == ["none 10..50 missing_log", "none 60..70 missing_log"]
}

test "with perfect clocks, a second leader is reported even if it lasted no time" {
  lines = [promote(0, "a", 1, 0), write(9, "a", 1, 1), promote(5, "b", 2, 0), demote(5, "b", 2)]
  expect incidents(history_of(lines), 0s).map(incident => incident.period)
    == [Period { start: at(5), end: at(5), certainty: :possible(:clocks) }]
}

test "an uncertainty below a second is kept exactly" {
  (uncertainty, certainty) =
    each<(Duration, Certainty)>((999ms, :certain), (1s, :possible(:clocks)))
  lines = [promote(0, "a", 1, 0), demote(10, "a", 1), promote(9, "b", 2, 0), write(30, "b", 2, 1)]
  expect incidents(history_of(lines, uncertainty), uncertainty).map(it => it.period)
    == [Period { start: at(9), end: at(10), certainty }]
}

type Pause = Int where 1 <= it <= 5
type Skew = Int where 0 <= it <= 2

// Each turn promotes or demotes one server. The clocks are steady and every term ends with a
// demotion, so `expect_gaps` excuses no second without a leader.
test "the periods agree with what really happened" (turns: List<(Node, Pause)>, skews: [Skew; 3]) {
  var steps = List<Step>(), leading = Set<Node>()
  for (node, pause) in turns {
    is_promoted = leading.add(node)
    if not is_promoted { _ = leading.swap_remove(node) }
    steps.push(Step { node, action: if is_promoted { :promote } else { :demote }, pause })

    // The first reign is a long one, since nothing is reported before the first promotion.
    // Setting its clock to what it already shows just lets time pass.
    if steps.size == 1 {
      steps.push(Step { node, action: :set_clock(skews[Int(node)]), pause: 5 })
    }
  }

  for node in leading { steps.push(Step { node, action: :demote, pause: 0 }) }
  expect_true_periods(timeline.play(steps, [skews[0], skews[1], skews[2]], 2), doubt: 2)
}

test "the periods are right despite crashes, silence and clocks that step" (
  steps: List<Step>,
  skews: [Seconds; 3],
  doubt: Seconds,
) {
  expect_true_periods(timeline.play(steps, skews, doubt), doubt)
}

test "they're right on many short nights too" {
  doubt = each(0..=5)
  for seed in 0..1000 { expect_true_periods(timeline.draw(seed, doubt), doubt) }
}

test "an audit's periods are right even if every clock steps back at once" {
  stated = each(0..=5)
  uncertainty = Duration.from_seconds(stated)
  for seed in 0..1000 {
    played = timeline.draw_corrected(seed, stated)
    found = audit.examine(history_of(played.lines, uncertainty), uncertainty).incidents
    expect_true_of(played, found, stated + played.largest_step)
  }
}

fn expect_true_periods(played: Timeline, doubt: Seconds) {
  if played.terms.is_empty() { return }
  uncertainty = Duration.from_seconds(doubt)
  expect_true_of(played, incidents(history_of(played.lines, uncertainty), uncertainty), doubt)
}

// No clock was ever more than `doubt` seconds ahead.
fn expect_true_of(played: Timeline, found: [Incident], doubt: Int) {
  for at, first in played.terms {
    for second in played.terms[at + 1..] {
      pair: [Leaders; 2] = [:two(first.name, second.name), :two(second.name, first.name)]
      listed = found.filter(incident => pair.has(incident.leaders)).map(incident => incident.period)
      expect_overlaps(listed, first, second, played.now, doubt)
    }
  }

  expect_gaps(found.filter(it => it.leaders is :nobody).map(it => it.period), played, doubt)
  for incident in found {
    if incident.period.certainty is :certain and incident.period.end is some(end) {
      expect end - incident.period.start > Duration.from_seconds(doubt)
    }
  }
}

// Clocks here are only ever ahead, so a time that's printed is up to `doubt` after the true one.
fn Period.may_hold(self, second: Int, doubt: Int) -> Bool {
  @start <= at(second + doubt) and (@end is not some(end) or at(second + 1) <= end)
}

fn Period.must_hold(self, second: Int, doubt: Int) -> Bool {
  @certainty is :certain and @may_hold(second + doubt, -doubt)
}

// `first` began no later than `second`.
fn expect_overlaps(listed: [Period], first: Term, second: Term, until: Int, doubt: Int) {
  for now in 0..=until + doubt {
    if first.leads_in(now) and second.leads_in(now) {
      expect listed.any(period => period.may_hold(now, doubt))
    } else {
      expect not listed.any(period => period.must_hold(now, doubt))
    }
  }

  // The report is no vaguer than the clocks make it.
  if min(first.last_row, second.last_row) - second.start > 2 * doubt {
    expect listed.any(period => period.certainty is :certain)
  }

  if first.name.server == second.name.server { expect listed == [] }
  if first.end_logged is some(end) and second.start - end > 2 * doubt { expect listed == [] }
}

fn expect_gaps(listed: [Period], played: Timeline, doubt: Int) {
  terms = played.terms
  last_row = terms.map(term => term.last_row).max() else panic("somebody led")
  for now in terms[0].start..=played.now + 2 * doubt {
    if terms.any(term => term.leads_in(now)) {
      expect not listed.any(period => period.must_hold(now, doubt))
    } else {
      // NOTES.md gives these three as times at which no gap is reported.
      is_before_first = now < terms[0].start + doubt
      is_after_last = terms.any(term => {
        term.end_logged is none and term.last_row <= now and last_row <= term.last_row + doubt
      })

      if not (is_before_first or is_after_last or played.hidden.has(now)) {
        expect listed.any(period => period.may_hold(now, doubt))
      }
    }

    // The report is no vaguer than the clocks make it.
    if terms.all(
      term => (term.end_logged else now + 1) + doubt <= now or now + doubt < term.start
    ) {
      expect listed.any(period => period.certainty is :certain and period.may_hold(now, doubt))
    }

    if terms.any(term => term.start + 2 * doubt <= now < term.last_row - 2 * doubt) {
      expect not listed.any(period => period.may_hold(now, doubt))
    }
  }
}
