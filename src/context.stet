// Fits a stretch with the packets around it, its *context*.
//
// A stretch can begin or end partway through an outage, a stall or a queue that earlier packets
// filled. Cut out by itself, it would show those as random loss, jitter or a longer delay. But the
// link may be a different one outside the stretch, so the context is no wider than it has to be.
import ./bottleneck { Timing, micros_per_byte }
import ./drift { Drift }
import ./fit { Diagnosis, Hints }
import ./halts { Halt }
import ./overflow
import ./own_timing
import ./pauses
import ./reordering
import ./stalls
import ./stretch { Stretch }
import ./trace { Micros, Record, count_lost }

// With fewer, a stretch suits a timing of its own so well that it can't speak against another.
const min_deliveries = 20

const min_busy_share = 0.95
const min_climb = 3  // Jitter can hide part of a step, but can't make it look like this many.

pub fn diagnose(records: [Record], chosen: Stretch) -> Diagnosis uses nothing {
  (first, end) = chosen.bounds(records)
  if end - first == records.size { return fit.diagnose(records, chosen) }

  // With no delivery of its own, only the rest of the trace can say why its packets were lost.
  lost = count_lost(records[first..end])
  if lost == end - first { return fit.diagnose(records, chosen) }

  lateness = reordering.lateness(records)
  whole = stalls.timing_of(records, lateness) else never
  finish = lead_out(records, past_overtakers(records, first, end), whole.halts)
  var best = Candidate.new(records[..finish], lead_in(records, first, whole.halts), chosen)

  // The stretch's own base delay may include a queue that never emptied, so the trace's is tried
  // too.
  var hides_base = false
  earliest = last_idle(records, best.start, whole)
  for idle in [last_idle(records, best.start, best.timing), earliest] {
    if idle >= best.start { continue }
    wider = Candidate.new(records[..finish], lead_in(records, idle, whole.halts), chosen)
    if not wider.is_busy_at(best.start) { continue }
    if end - first - lost < min_deliveries or wider.misfit <= 2.0 * best.misfit + 1.0 {
      (best, hides_base) = (wider, false)
    } else {
      // That queue was built at another rate, so it can't be replayed.
      hides_base = best.is_never_idle()
    }
  }

  hints = Hints { hides_base, drift: if whole.drift.slope == 0.0 { none } else { whole.drift } }
  found = fit.diagnose(best.records, chosen, hints)
  if found.profile.queue is not none { return found }

  // A stretch may have too few overflows to show them. But the whole trace takes any lossy time
  // with a longer delay for a full queue, so it's believed only if the context bears it out.
  is_full = overflow.find(records, whole, lateness).is_full
  if not misses_overflows(found, is_full[first..end]) { return found }
  (near, near_is_full) = (records[earliest..finish], is_full[earliest..finish])
  is_borne_out = overflow.is_borne_out(near, near_is_full)
    or (best.timing.rate is none
      and climbs_to_losses(near, near_is_full, lateness[earliest..finish], whole.drift))
  if not is_borne_out { return found }

  fit.diagnose(best.records, chosen, Hints { ..hints, is_full: is_full[best.start..finish] })
}

fn misses_overflows(found: Diagnosis, is_full: [Bool]) -> Bool {
  for at, loss in found.causes {
    if is_full[at] and loss is some(:random | :outage) { return true }
  }

  false
}

// Whether most losses met a full queue after the delay had climbed bit by bit, as it does when
// someone else fills one. A new route's delay comes in one step.
fn climbs_to_losses(records: [Record], is_full: [Bool], lateness: [Micros], clocks: Drift) -> Bool {
  var previous: Int? = none, least = Int.max_value(), steepest = 0, climbed = 0
  for at, record in records {
    if lateness[at] > 0 { continue }
    if clocks.delay_of(record) is some(delay) {
      (least, steepest) = (min(least, delay), max(steepest, delay - (previous else delay)))
      previous = delay
    } else if is_full[at] and previous is some(delay) and delay - least > min_climb * steepest {
      climbed += 1
    }
  }

  2 * climbed > count_lost(records)
}

// A context that begins at `start`, and how well its timing suits the stretch.
data Candidate { start: Size, records: [Record], timing: Timing, misfit: F64 }

fn Candidate.new(records: [Record], start: Size, chosen: Stretch) -> Candidate {
  part = records[start..]
  lateness = reordering.lateness(part)
  timing = stalls.timing_of(part, lateness) else panic("the stretch has a delivery")
  misfit = own_timing.measure(part, lateness, timing, chosen).misfit
  Candidate { start, records: part, timing, misfit }
}

// Whether this packet of the whole trace had to wait.
fn Candidate.is_busy_at(self, at: Size) -> Bool {
  service = F64(@records[at - @start].size) * micros_per_byte(@timing.rate)
  @timing.passages[at - @start].queued > service
}

fn Candidate.is_never_idle(self) -> Bool {
  bytes = @records.sum(record => if record.arrived is none { 0 } else { record.size })
  F64(bytes) * micros_per_byte(@timing.rate) > min_busy_share * F64(pauses.active_span(@records))
}

// Returns the last packet up to `start` that follows a delivery and can't have waited for it, by
// this base delay.
fn last_idle(records: [Record], start: Size, timing: Timing) -> Size {
  var idle = start
  for at, record in reverse records[..start] {
    if timing.drift.delay_of(record) is some(delay)
        and record.sent + delay - timing.floor <= records[idle].sent {
      break
    }

    idle = at
  }

  idle
}

// Returns where the packets that overtook the stretch's own end. One that was quicker than all of
// those shows a drop in the delay, and no hold.
fn past_overtakers(records: [Record], first: Size, end: Size) -> Size {
  least = records[first..end].filter_map(record => record.delay()).min() else return end
  latest = records[first..end].filter_map(record => record.arrived).max() else return end
  var finish = end
  for at in end..records.size {
    Record { sent, arrived, .. } = records[at]
    if sent + least >= latest or (records[at].delay() else least) < least { break }
    if arrived is some(time) and time < latest { finish = at + 1 }
  }

  finish
}

// Returns where the context begins, so that it cuts no stall and no run of losses. A stall shows
// only beside the deliveries before and after it.
fn lead_in(records: [Record], first: Size, found: [Halt]) -> Size {
  var start = first
  while splits_losses(records, start) { start -= 1 }
  for halt in reverse found {
    if halt.first <= start <= halt.last {
      start = records[..halt.first].find_last_where(record => record.arrived is not none) else 0
    }
  }

  start
}

// Returns where it ends, likewise.
fn lead_out(records: [Record], end: Size, found: [Halt]) -> Size {
  var finish = end
  while splits_losses(records, finish) { finish += 1 }
  for halt in found {
    if halt.first < finish <= halt.last + 1 {
      rest = records[halt.last + 1..]
      finish =
        halt.last + 2 + (rest.find_where(record => record.arrived is not none) else (rest.size - 1))
    }
  }

  finish
}

// Whether this packet and the one before it were both lost.
fn splits_losses(records: [Record], at: Int) -> Bool {
  0 < at < records.size and records[at - 1].arrived is none and records[at].arrived is none
}
