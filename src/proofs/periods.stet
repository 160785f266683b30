// The terms and the lemma that only the proofs of the helpers in periods.stet need.
part of periods

spec fn is_in_order(reigns: [Reign]) -> Bool {
  every i, first in reigns {
    every j, second in reigns {
      if i < j { first.tenure.start <= second.tenure.start }
    }
  }
}

// The incident has two leaders, and if it's certain, they're two of these and led all through it.
spec fn is_overlap_among(incident: Incident, reigns: [Reign]) -> Bool {
  incident.leaders is :two(a, b)
    and a.server != b.server
    and if incident.period.certainty is :certain {
      (any reign in reigns {
        reign.name == a and led_throughout(reign.tenure, incident.period)
      })
        and any reign in reigns {
          reign.name == b and led_throughout(reign.tenure, incident.period)
        }
    }
}

spec fn is_vacant(period: Period, reigns: [Reign], uncertainty: Duration) -> Bool {
  is_long(period, uncertainty) and every reign in reigns { is_outside(reign.tenure, period) }
}

proof fn either_order(found: [Incident], a: Reign, b: Reign, uncertainty: Duration) {
  claim if lists_overlaps(found, b, a, uncertainty) { lists_overlaps(found, a, b, uncertainty) }
}
