// Shows that what `fates.judge` proves of its evidence is true of the logs that it came from.
part of audit

spec fn is_evidence_for(evidence: Evidence, audit: Audit) -> Bool {
  branches = audit.history.branches
  evidence.survivors == audit.survivors
    and evidence.ancestries.size == branches.size
    and every id, branch in branches {
      ancestry.describes(evidence.ancestries[id], branch, audit.history, audit.uncertainty)
    }
}

// Whoever is on a route is among those that `fates.judge` takes into account.
proof fn route_is_followed(evidence: Evidence, audit: Audit, entry: Entry, route: [BranchId]) {
  require is_evidence_for(evidence, audit), is_judged(evidence, entry)
  require entry.logged_fate is not :undetermined(_), entry.position.seq > 0
  claim if is_route(audit, entry.position.seq, route) and route.last() is some(id) {
    fates.may_pass_on(evidence, entry.position.seq, id) and bears_out(audit, entry, id)
  }

  if route.size > 1 {
    route_is_followed(evidence, audit, entry, route[..route.size - 1])
  }
}

proof fn judged_is_safe(evidence: Evidence, audit: Audit, entry: Entry) {
  require is_evidence_for(evidence, audit), is_judged(evidence, entry)
  claim is_safe(audit, entry)

  if entry.logged_fate is not :undetermined(_) and entry.position.seq > 0 {
    prove every route: List<BranchId> {
      if is_route(audit, entry.position.seq, route) and route.last() is some(id) {
        bears_out(audit, entry, id)
      }
    } by {
      route_is_followed(evidence, audit, entry, route)
    }
  }
}
