// Fits a stretch with the packets around it, its *context*.
//
// A stretch can begin or end partway through an outage, a stall or a queue that earlier packets
// filled. Cut out by itself, it would show those as random loss, jitter or a longer delay. But the
// link may be a different one outside the stretch, so the context is no wider than it has to be.
import ./bottleneck { Timing, micros_per_byte }
import ./drift { Drift }
import ./fit { Diagnosis, Hints }
import ./halts { Halt }
import ./overflow
import ./own_timing
import ./pauses
import ./profile
import ./reordering
import ./stalls
import ./stretch { Stretch }
import ./trace { Micros, Record, all_arrived, count_lost }

// With fewer, a stretch suits a timing of its own so well that it can't speak against another.
const min_deliveries = 20

const min_busy_share = 0.95  // A link that's busy for this share of its time is never idle.
const min_climb = 3  // Jitter can hide part of a step, but can't make it look like this many.

pub fn diagnose(records: [Record], chosen: Stretch) -> Diagnosis uses nothing {
  require records.is_sorted_by(record => record.sent)

  // The answer is a fit of just the stretch's packets, so fit.diagnose's claims hold for them.
  claim before fit.diagnose(part, given, _) {
    given == chosen and chosen.of(part) == chosen.of(records)
  }

  claim last fit.diagnose returned fitted and identical(fitted, result)

  // Its losses are the ones that are given a cause, and no others.
  claim result.is_about(chosen.of(records))
  claim if all_arrived(chosen.of(records)) {
    (result.profile.loss_start else 0) == 0
      and result.profile.queue is none
      and result.profile.outage_every is none
  }

  claim profile.decode(profile.encode(result.profile)) == result.profile

  // A stretch that takes in every packet changes nothing.
  claim before fit.diagnose(part, _, hints) {
    if chosen.of(records).size == records.size {
      part == records and hints.drift is none and not hints.hides_base and hints.is_full.is_empty()
    }
  }

  (first, end) = chosen.bounds(records)
  if end - first == records.size { return fit.diagnose(records, chosen) }

  // With no delivery of its own, only the rest of the trace can say why its packets were lost.
  if count_lost(records[first..end]) == end - first { return fit.diagnose(records, chosen) }

  lateness = reordering.lateness(records)
  whole = stalls.timing_of(records, lateness) else never
  near = Context.around(records, chosen, whole)
  proof stretch.is_same_in_part(chosen, records, near.start, near.finish)
  hints = Hints {
    drift: if whole.drift.slope == 0.0 { none } else { whole.drift },
    hides_base: near.hides_base,
  }

  found = fit.diagnose(records[near.start..near.finish], chosen, hints)
  if found.profile.queue is not none { return found }

  // A stretch may have too few overflows to show them, so we ask the whole trace too.
  is_full = overflow.find(records, whole, lateness).is_full
  if not misses_overflows(found, is_full[first..end])
      or not near.bears_out(records, is_full, lateness, whole) {
    return found
  }

  fit.diagnose(records[near.start..near.finish], chosen, Hints {
    ..hints,
    is_full: is_full[near.start..near.finish],
  })
}

// The trace's records from `start` to `finish`, and the timing that was fitted to them.
data Context {
  start: Size,
  finish: Size,
  timing: Timing,
  misfit: F64,  // The mean delay that it leaves unexplained in the stretch.
  hides_base: Bool = false,
}

fn Context.new(records: [Record], start: Size, finish: Size, chosen: Stretch) -> Context {
  claim result.start == start and result.finish == finish

  part = records[start..finish]
  lateness = reordering.lateness(part)
  timing = stalls.timing_of(part, lateness) else panic("the stretch has a delivery")
  Context {
    start,
    finish,
    timing,
    misfit: own_timing.measure(part, lateness, timing, chosen).misfit,
  }
}

// It goes back to where the queue was empty, if a replay from there suits the stretch.
fn Context.around(records: [Record], chosen: Stretch, whole: Timing) -> Context {
  claim result.start <= chosen.bounds(records).0
    and chosen.bounds(records).1 <= result.finish <= records.size

  (first, end) = chosen.bounds(records)
  has_few_deliveries = end - first - count_lost(records[first..end]) < min_deliveries
  finish = lead_out(records, past_overtakers(records, first, end), whole.halts)
  var best = Context.new(records, lead_in(records, first, whole.halts), finish, chosen)

  // The stretch's own base delay may include a queue that never emptied, so the trace's is tried
  // too.
  for idle in [last_idle(records, best.start, best.timing), last_idle(records, best.start, whole)] {
    if idle >= best.start { continue }
    wider = Context.new(records, lead_in(records, idle, whole.halts), finish, chosen)
    if not wider.is_busy_at(records, best.start) { continue }
    if has_few_deliveries or wider.misfit <= 2.0 * best.misfit + 1.0 {
      best = wider
    } else {
      // That queue was built at another rate, so it can't be replayed.
      best.hides_base = best.is_never_idle(records)
    }
  }

  best
}

fn Context.is_busy_at(self, records: [Record], at: Size) -> Bool {
  @timing.passages[at - @start].queued > F64(records[at].size) * micros_per_byte(@timing.rate)
}

fn Context.is_never_idle(self, records: [Record]) -> Bool {
  part = records[@start..@finish]
  bytes = part.sum(record => if record.arrived is none { 0 } else { record.size })
  F64(bytes) * micros_per_byte(@timing.rate) > min_busy_share * F64(pauses.active_span(part))
}

// Whether to believe the whole trace's `is_full`, which takes any lossy time with a longer delay
// for a full queue. It's judged by the packets since the delay was last near the trace's base.
fn Context.bears_out(
  self,
  records: [Record],
  is_full: [Bool],
  lateness: [Micros],
  whole: Timing,
) -> Bool {
  (from, to) = (last_idle(records, @start, whole), @finish)
  if overflow.is_borne_out(records[from..to], is_full[from..to]) { return true }

  // If the rate shows, then the delay climbs in the trace's own bursts too.
  @timing.rate is none
    and climbs_to_losses(records[from..to], is_full[from..to], lateness[from..to], whole.drift)
}

fn misses_overflows(found: Diagnosis, is_full: [Bool]) -> Bool {
  for at, loss in found.causes {
    if is_full[at] and loss is some(:random | :outage) { return true }
  }

  false
}

// Whether most losses met a full queue after the delay had climbed bit by bit, as it does when
// someone else fills one. A new route's delay comes in one step.
fn climbs_to_losses(records: [Record], is_full: [Bool], lateness: [Micros], clocks: Drift) -> Bool {
  var previous: Int? = none, least = Int.max_value(), steepest = 0, climbed = 0
  for at, record in records {
    if lateness[at] > 0 { continue }
    if clocks.delay_of(record) is some(delay) {
      (least, steepest) = (min(least, delay), max(steepest, delay - (previous else delay)))
      previous = delay
    } else if is_full[at] and previous is some(delay) and delay - least > min_climb * steepest {
      climbed += 1
    }
  }

  2 * climbed > count_lost(records)
}

// Returns the last packet up to `start` that follows a delivery and can't have waited for it, by
// this base delay.
fn last_idle(records: [Record], start: Size, timing: Timing) -> Size {
  var idle = start
  for at, record in reverse records[..start] {
    if timing.drift.delay_of(record) is some(delay)
        and record.sent + delay - timing.floor <= records[idle].sent {
      break
    }

    idle = at
  }

  idle
}

// Returns the position after the last packet that overtook one of the stretch's. One that was
// quicker than all of the stretch's shows that the delay has dropped, and not a hold.
fn past_overtakers(records: [Record], first: Size, end: Size) -> Size {
  least = records[first..end].filter_map(record => record.delay()).min() else return end
  latest = records[first..end].filter_map(record => record.arrived).max() else return end
  var finish = end
  for at in end..records.size {
    Record { sent, arrived, .. } = records[at]
    if sent + least >= latest or (records[at].delay() else least) < least { break }
    if arrived is some(time) and time < latest { finish = at + 1 }
  }

  finish
}

// Returns where the context begins, so that it cuts no stall and no run of losses. A stall shows
// only beside the deliveries before and after it.
fn lead_in(records: [Record], first: Size, found: [Halt]) -> Size {
  var start = first
  while splits_losses(records, start) { start -= 1 }
  for halt in reverse found {
    if halt.first <= start <= halt.last {
      start = records[..halt.first].find_last_where(record => record.arrived is not none) else 0
    }
  }

  start
}

// Returns where it ends, likewise.
fn lead_out(records: [Record], end: Size, found: [Halt]) -> Size {
  var finish = end
  while splits_losses(records, finish) { finish += 1 }
  for halt in found {
    if halt.first < finish <= halt.last + 1 {
      next = records[halt.last + 1..].find_where(record => record.arrived is not none)
      finish = if next is some(skipped) { halt.last + skipped + 2 } else { records.size }
    }
  }

  finish
}

// Whether this packet and the one before it were both lost.
fn splits_losses(records: [Record], at: Int) -> Bool {
  0 < at < records.size and records[at - 1].arrived is none and records[at].arrived is none
}
