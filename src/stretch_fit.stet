// Fits the chosen stretch of a trace, with its context and with what the whole trace shows.
import ./arrivals { Arrivals, Edges }
import ./context_search
import ./fit { Diagnosis, Hints }
import ./profile
import ./reordering
import ./stalls
import ./stretch { Stretch }
import ./trace { Record, all_arrived, count_lost }
import ./whole_overflows

pub fn diagnose(records: [Record], chosen: Stretch) -> Diagnosis uses nothing {
  require records.is_sorted_by(record => record.sent)

  // The answer is a fit of just the stretch's packets, so fit.diagnose's claims hold for them.
  claim before fit.diagnose(part, given, _) {
    given == chosen and chosen.of(part) == chosen.of(records)
  }

  claim last fit.diagnose returned fitted and identical(fitted, result)

  // Its losses are the ones that are given a cause, and no others.
  claim result.is_about(chosen.of(records))
  claim if all_arrived(chosen.of(records)) {
    (result.profile.loss_start else 0) == 0
      and result.profile.queue is none
      and result.profile.outage_every is none
  }

  claim profile.decode(profile.encode(result.profile)) == result.profile

  // A stretch that takes in every packet changes nothing.
  claim before fit.diagnose(part, _, hints) {
    if chosen.of(records).size == records.size {
      part == records
        and hints.drift is none
        and not hints.hides_base
        and hints.edges == Edges {}
        and hints.is_full.is_empty()
    }
  }

  (first, end) = chosen.bounds(records)
  if end - first == records.size { return fit.diagnose(records, chosen) }

  // With no delivery of its own, only the rest of the trace can say why its packets were lost.
  if count_lost(records[first..end]) == end - first { return fit.diagnose(records, chosen) }

  lateness = reordering.lateness(records)
  whole = stalls.timing_of(records, lateness) else never
  arrivals = Arrivals { records, lateness }
  near = context_search.around(arrivals, whole, chosen)
  proof stretch.is_same_in_part(chosen, records, near.start, near.finish)
  hints = Hints {
    drift: if whole.drift.slope == 0.0 { none } else { whole.drift },
    hides_base: near.hides_base,
    edges: near.edges,
  }

  found = fit.diagnose(records[near.start..near.finish], chosen, hints)
  is_full = whole_overflows.to_keep(arrivals, whole, chosen, near, found) else return found
  fit.diagnose(records[near.start..near.finish], chosen, Hints {
    ..hints,
    is_full: is_full[near.start..near.finish],
  })
}
