// Tells whether a stretch's link is plainly another than the rest of the trace's. The whole trace's
// fit supposes one link, so it may then blame the queue for the stretch's random losses.
import ./arrivals { Arrivals }
import ./overflow { Overflow }
import ./profile { Rate }
import ./stretch { Stretch }
import ./timing { Timing }
import ./trace { Record }

const block = 32             // This many deliveries in a row show most of the jitter's width.
const max_rate_ratio = 1.25  // A stretch's own rate can be this rough.
const max_percent_idle = 10  // Of a flood's deliveries, this many may find the link idle.

// `whole` and `queue` were fitted to all of the records, and `own_rate` to the stretch.
pub fn shows_in(
  arrivals: Arrivals,
  chosen: Stretch,
  own_rate: Rate?,
  whole: Timing,
  queue: Overflow,
) -> Bool {
  if are_far_apart(own_rate, whole.rate) { return true }

  // A flood's replay carries any error along, such as the wait in a stall that the trace begins in.
  if is_flooded(arrivals.records, whole) { return false }
  queue.is_outgrown(arrivals.records, whole) or has_more_delay(arrivals, chosen, whole)
}

fn is_flooded(records: [Record], whole: Timing) -> Bool {
  var deliveries = 0, idle = 0
  for at, record in records {
    if record.arrived is none { continue }
    deliveries += 1
    if whole.found_idle(at, record) { idle += 1 }
  }

  100 * idle <= max_percent_idle * deliveries
}

fn are_far_apart(own_rate: Rate?, whole_rate: Rate?) -> Bool {
  ratio = F64(own_rate else return false) / F64(whole_rate else return false)
  max(ratio, 1.0 / ratio) > max_rate_ratio
}

// Whether most of its deliveries have over twice the excess that any has in the calmest block.
fn has_more_delay(arrivals: Arrivals, chosen: Stretch, whole: Timing) -> Bool {
  (first, end) = chosen.bounds(arrivals.records)
  marked = whole.freeze(arrivals)
  var own = List<F64>(), calmest = F64.infinity(), count = 0, highest = 0.0
  for at in 0..arrivals.records.size {
    if not marked.is_undisturbed(at) { continue }
    excess = whole.passages[at].excess
    if first <= at < end { own.push(excess) }
    (count, highest) = (count + 1, max(highest, excess))
    if count == block { (calmest, count, highest) = (min(calmest, highest), 0, 0.0) }
  }

  noise = 2.0 * calmest + whole.rounding(arrivals)
  2 * own.count(excess => excess > noise) > own.size
}
