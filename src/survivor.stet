// Finds the branch that survived, or the branches between which the logs can't decide.
import ./history { BranchId, History }

// A branch that's still led when its log ends may have survived. So may one that a server is left
// holding, if it may have outlived all of those, since their leaders may have died, or if its own
// leader's log is missing.
pub fn candidates(logged: History, uncertainty: Duration) -> List<BranchId> {
  open_until = logged.branches
    .filter(branch => branch.is_open())
    .map(branch => branch.last_sign_of_life())
    .max()
  held = Set.of(logged.servers.filter_map((_, server) => server.holds?.branch))
  var found = List<BranchId>()
  for id, branch in logged.branches {
    may_have_outlived_them =
      open_until is not some(until) or until - branch.last_sign_of_life() <= uncertainty
    has_no_log = branch.leader is none
    if branch.is_open() or (held.has(id) and (may_have_outlived_them or has_no_log)) {
      found.push(id)
    }
  }

  found
}
