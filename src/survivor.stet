// Finds the branch that survived, or the branches between which the logs can't decide.
import ./history { BranchId, History }

// A branch may have survived if no log shows that its leader stopped. So may one that a server is
// left holding, if its promotion is missing, or if it may have outlived every leader that was still
// leading when its log ended, since those may have died.
pub fn candidates(logged: History, uncertainty: Duration) -> List<BranchId> {
  open_until = logged.branches
    .filter(branch => branch.is_open())
    .map(branch => branch.last_sign_of_life())
    .max()
  held = Set.of(logged.servers.filter_map((_, server) => server.holds?.branch))
  var found = List<BranchId>()
  for id, branch in logged.branches {
    may_have_outlived_them =
      open_until is not some(until) or until - branch.last_sign_of_life() <= uncertainty
    may_still_be_led = branch.is_open() or logged.is_cut_off(branch, uncertainty)
    if may_still_be_led or (held.has(id) and (may_have_outlived_them or branch.leader is none)) {
      found.push(id)
    }
  }

  found
}
