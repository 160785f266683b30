// Finds the branch that survived, or the branches between which the logs can't decide.
import ./history { Branch, BranchId, History }
import ./rows { Seq }

spec fn is_held(logged: History, id: Int) -> Bool {
  any _, server in logged.servers { server.holds is some(position) and position.branch == id }
}

// The rule for a candidate, from the logged facts alone. It shares no helper with the code.
pub spec fn may_have_survived(logged: History, uncertainty: Duration, id: Int) -> Bool {
  branch = logged.branches.get(id) else return false
  if branch.leader is some(leader) {
    if leader.tenure.ended_by is none { return true }
    return is_held(logged, id) and every other in logged.branches {
      if other.leader is some(rival) and rival.tenure.ended_by is none {
        rival.tenure.last_seen - leader.tenure.last_seen <= uncertainty
      }
    }
  }

  server = logged.servers.get(branch.name.server) else return true
  is_held(logged, id)
    or (branch.last_confirmed is some(confirmed) and server.last_time - confirmed <= uncertainty)
}

// Whether no log shows that this branch's leader has stopped. It shares no helper with the code.
pub spec fn may_be_in_charge(logged: History, uncertainty: Duration, branch: Branch) -> Bool {
  if branch.leader is some(leader) { return leader.tenure.ended_by is none }
  server = logged.servers.get(branch.name.server) else return true
  branch.last_confirmed is some(confirmed) and server.last_time - confirmed <= uncertainty
}

// Whether `later` logged a row as leader after `earlier` had logged its last, once its own
// clock is corrected by `skew` microseconds.
spec fn really_led_after(later: Branch, earlier: Branch, skew: Int) -> Bool {
  later.leader is some(second)
    and earlier.leader is some(first)
    and second.tenure.last_seen.micros() + skew > first.tenure.last_seen.micros()
}

// A branch may have survived if no log shows that its leader stopped. So may one that a server is
// left holding, if its promotion is missing, or if it may have outlived every leader that was still
// leading when its log ended, since those may have died.
pub fn candidates(logged: History, uncertainty: Duration) -> List<BranchId> {
  claim every id: BranchId { result.has(id) == may_have_survived(logged, uncertainty, id) }

  // However the clocks differ, data that a server still holds is only ruled out in favor of a
  // candidate that was led after it.
  claim every id, branch in logged.branches {
    if is_held(logged, id) and not result.has(id) {
      any winner, rival in logged.branches {
        result.has(winner) and every skew in -uncertainty.micros()..=uncertainty.micros() {
          really_led_after(rival, branch, skew)
        }
      }
    }
  }

  open_until = logged.branches
    .filter(branch => branch.is_open())
    .map(branch => branch.last_sign_of_life())
    .max()
  held = Set.of(logged.servers.filter_map((_, server) => server.holds?.branch))
  var found = List<BranchId>()
  for id, branch in logged.branches {
    invariant every other: BranchId {
      found.has(other) == (other < id and may_have_survived(logged, uncertainty, other))
    }

    may_have_outlived_them =
      open_until is not some(until) or until - branch.last_sign_of_life() <= uncertainty
    may_still_be_led = logged.may_still_be_led(branch, uncertainty)
    if may_still_be_led or (held.has(id) and (may_have_outlived_them or branch.leader is none)) {
      found.push(id)
    }
  }

  found
}

// The furthest that any server is left holding one of these branches. That's short of a branch's
// last write if its leader has moved on, and only standbys still have it.
pub fn held_through(logged: History, survivors: [BranchId]) -> Seq? {
  claim every seq: Seq {
    (result is some(through) and seq <= through) == any _, server in logged.servers {
      server.holds is some(held) and survivors.has(held.branch) and seq <= held.seq
    }
  }

  logged.servers
    .filter_map((_, server) => server.holds)
    .filter(held => survivors.has(held.branch))
    .map(held => held.seq)
    .max()
}
