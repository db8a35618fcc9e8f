// Decides whether a stretch keeps the overflows that only the whole trace shows.
//
// A stretch may show too little of a full queue by itself. But the whole trace's fit supposes one
// link, so if the link has changed, it may blame the queue for the stretch's random losses.
import ./arrivals { Arrivals }
import ./base_delay { last_idle }
import ./context { Context }
import ./drift { Drift }
import ./fit { Diagnosis }
import ./overflow { Overflow }
import ./profile { Rate }
import ./stretch { Stretch }
import ./tally { Tally }
import ./timing { Timing }
import ./trace { Record, count_lost, in_sending_order }

const block = 32             // This many deliveries in a row show most of the jitter's width.
const max_rate_ratio = 1.25  // A stretch's own rate can be this rough.
const max_percent_idle = 10  // Of a flood's deliveries, this many may find the link idle.

// It takes less evidence to confirm a wall than wall.stet needs to find one.
const min_confirmation = 3.0
const min_objections = 20  // Fewer deliveries above that wall don't speak against it.

const min_climb = 3  // Jitter can hide part of a step, but can't make it look like this many.

// Returns whether each of the trace's packets met a full queue, or none if the stretch's own fit
// stands. That's `found`, which was fitted with the context `near`.
pub fn to_keep(
  arrivals: Arrivals,
  whole: Timing,
  chosen: Stretch,
  near: Context,
  found: Diagnosis,
) -> List<Bool>? {
  proved require in_sending_order(arrivals.records)

  if not found.causes.any(loss => loss is some(:random | :outage)) { return none }
  (first, end) = chosen.bounds(arrivals.records)
  queue = overflow.find(arrivals.records, whole, arrivals.lateness)
  if not misses_overflows(found, queue.is_full[first..end]) { return none }

  // If the link has changed, a stretch that shows a queue of its own knows better.
  are_kept = not has_link_changed(arrivals, whole, chosen, found.profile.rate, queue)
    or (found.profile.queue is none and are_borne_out(arrivals, whole, near, queue.is_full))
  if are_kept { queue.is_full } else { none }
}

fn misses_overflows(found: Diagnosis, is_full: [Bool]) -> Bool {
  for at, loss in found.causes {
    if is_full[at] and loss is some(:random | :outage) { return true }
  }

  false
}

// Whether it plainly has. `queue` was fitted to the whole trace, and `own_rate` to the stretch.
fn has_link_changed(
  arrivals: Arrivals,
  whole: Timing,
  chosen: Stretch,
  own_rate: Rate?,
  queue: Overflow,
) -> Bool {
  if are_far_apart(own_rate, whole.rate) { return true }

  // A flood's replay carries any error along, such as the wait in a stall that the trace begins in.
  if is_flooded(arrivals.records, whole) { return false }
  queue.is_outgrown(arrivals.records, whole) or has_more_delay(arrivals, chosen, whole)
}

fn is_flooded(records: [Record], whole: Timing) -> Bool {
  var deliveries = 0, idle = 0
  for at, record in records {
    if record.arrived is none { continue }
    deliveries += 1
    if whole.found_idle(at, record) { idle += 1 }
  }

  100 * idle <= max_percent_idle * deliveries
}

fn are_far_apart(own_rate: Rate?, whole_rate: Rate?) -> Bool {
  ratio = F64(own_rate else return false) / F64(whole_rate else return false)
  max(ratio, 1.0 / ratio) > max_rate_ratio
}

// Whether most of its deliveries have over twice the excess that any has in the calmest block.
fn has_more_delay(arrivals: Arrivals, chosen: Stretch, whole: Timing) -> Bool {
  (first, end) = chosen.bounds(arrivals.records)
  marked = whole.mark_frozen(arrivals)
  var own = List<F64>(), calmest = F64.infinity(), count = 0, highest = 0.0
  for at in 0..arrivals.records.size {
    if not marked.is_undisturbed(at) { continue }
    excess = whole.passages[at].excess
    if first <= at < end { own.push(excess) }
    (count, highest) = (count + 1, max(highest, excess))
    if count == block { (calmest, count, highest) = (min(calmest, highest), 0, 0.0) }
  }

  noise = 2.0 * calmest + whole.rounding(arrivals)
  2 * own.count(excess => excess > noise) > own.size
}

// The whole trace's `is_full` takes any lossy time with a longer delay for a full queue. So it's
// judged by the packets since the delay was last near the trace's base.
fn are_borne_out(arrivals: Arrivals, whole: Timing, near: Context, is_full: [Bool]) -> Bool {
  (from, to) = (last_idle(arrivals.records, near.start, whole.drift, whole.floor), near.finish)
  if lose_more_when_full(arrivals.records[from..to], is_full[from..to]) { return true }

  // If the rate shows, then the delay climbs in the trace's own bursts too.
  if near.timing.rate is not none { return false }

  // With no rate anywhere, delay that wanders may be the trace's own queue, behind a missed stall.
  (whole.rate is none and near.timing.wanders(arrivals.part(near.start, to)))
    or climbs_to_losses(arrivals.part(from, to), is_full[from..to], whole.drift)
}

// Whether the packets that are said to have met a full queue plainly lose more than the others, or
// are too few to say otherwise.
fn lose_more_when_full(records: [Record], is_full: [Bool]) -> Bool {
  require is_full.size == records.size

  var full = Tally {}, others = Tally {}
  for at, record in records {
    if at > 0 and records[at - 1].arrived is none { continue }
    if is_full[at] { full.count(record) } else { others.count(record) }
  }

  full.deliveries < min_objections
    or (full.is_lossier_than(others) and full.evidence_against(others) >= min_confirmation)
}

// Whether most losses met a full queue after the delay had climbed bit by bit, as it does when
// someone else fills one. A new route's delay comes in one step.
fn climbs_to_losses(arrivals: Arrivals, is_full: [Bool], clocks: Drift) -> Bool {
  Arrivals { records, lateness, .. } = arrivals
  var previous: Int? = none, least = Int.max_value(), steepest = 0, climbed = 0
  for at, record in records {
    if lateness[at] > 0 { continue }
    if clocks.delay_of(record) is some(delay) {
      (least, steepest) = (min(least, delay), max(steepest, delay - (previous else delay)))
      previous = delay
    } else if is_full[at] and previous is some(delay) and delay - least > min_climb * steepest {
      climbed += 1
    }
  }

  2 * climbed > count_lost(records)
}
