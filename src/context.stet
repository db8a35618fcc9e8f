// A stretch is fitted with the packets around it, its *context*.
//
// A stretch can begin or end partway through an outage, a stall or a queue that earlier packets
// filled. Cut out by itself, it would show those as random loss, jitter or a longer delay. But the
// link may be a different one outside the stretch, so the context is no wider than it has to be.
import ./arrivals { Arrivals, Edges }
import ./base_delay { last_idle, least_base }
import ./halts { Halt }
import ./own_timing { OwnTiming }
import ./pace
import ./reordering
import ./stalls
import ./standing
import ./stretch { Stretch }
import ./tail
import ./timing { Timing }
import ./trace { Micros, Record, count_lost }
import ./units { micros_per_byte }

// With fewer, a stretch suits a timing of its own so well that it can't speak against another.
const min_deliveries = 20

const max_slip = 0.05  // Errors in the lengths of stalls may add up to this share of a wait.

// The trace's records from `start` to `finish`, and the timing that was fitted to them.
pub data Context {
  start: Size,
  finish: Size,
  edges: Edges,
  timing: Timing,
  shown: OwnTiming,
  keeps_base: Bool,  // Whether its replay carries the first packets' base delay into the stretch.
  hides_base: Bool = false,
}

fn Context.new(
  records: [Record],
  start: Size,
  finish: Size,
  chosen: Stretch,
  edges: Edges,
) -> Context {
  claim result.start == start and result.finish == finish

  part = records[start..finish]
  lateness = reordering.lateness(part)
  timing = stalls.timing_of(part, lateness, edges) else panic("the stretch has a delivery")
  arrivals = Arrivals { records: part, lateness }
  shown = own_timing.measure(arrivals, timing, chosen)
  keeps_base = carries_base(arrivals, timing, chosen, shown)
  Context { start, finish, edges, timing, shown, keeps_base }
}

// Where a stretch's context ends, as positions in the trace.
data Ending {
  finish: Size,
  early_finish: Size,  // If the link speeds up as the stretch ends, no later stall is part of it.
  tail_start: Size,
}

fn Ending.of(records: [Record], first: Size, end: Size, whole: Timing) -> Ending {
  require first <= end <= records.size
  claim end <= result.finish <= records.size and end <= result.early_finish <= records.size

  last = past_overtakers(records, first, end)
  Ending {
    finish: lead_out(records, last, whole.halts),
    early_finish: lead_out(records, last, []),
    tail_start: tail.start(records[..end], first, whole.drift),
  }
}

// Leaves the tail's arrivals out of the timing if they came faster, and would spoil it.
fn Context.fit(
  arrivals: Arrivals,
  start: Size,
  ending: Ending,
  chosen: Stretch,
  first_wait: Micros = 0,
) -> Context {
  claim result.start == start
    and (result.finish == ending.finish or result.finish == ending.early_finish)

  Ending { finish, early_finish, tail_start } = ending
  full = Context.new(arrivals.records, start, finish, chosen, Edges { first_wait })
  is_sound = not full.timing.goes_by_gaps and not full.timing.wanders(arrivals.part(start, finish))
  if is_sound or tail_start <= start { return full }

  cut = Context.new(arrivals.records, start, early_finish, chosen, Edges {
    first_wait,
    tail_start: tail_start - start,
  })

  is_spoiled = full.timing.goes_by_gaps or (full.timing.jitter else 0) > (cut.timing.jitter else 0)
  sped_up = pace.came_faster(arrivals.part(0, early_finish), tail_start, cut.timing)
  if is_spoiled and sped_up { cut } else { full }
}

// A replay at the wrong rate slips bit by bit. A new route moves the base delay in one step.
fn carries_base(arrivals: Arrivals, timing: Timing, chosen: Stretch, shown: OwnTiming) -> Bool {
  floor = shown.floor else return true
  first = chosen.bounds(arrivals.records).0
  if pace.is_off(arrivals.part(0, first), timing) { return false }

  marked = timing.freeze(arrivals)
  var excesses = List<F64>()
  for at in 0..arrivals.records.size {
    if not marked.is_undisturbed(at) { continue }
    excesses.push(timing.passages[at].excess)
    if at >= first { break }
  }

  change = F64(floor - timing.floor) - (excesses.first() else return true)
  noise = 2.0 * F64((shown.jitter else 0) + 1)
  if change.abs() > 2.0 * noise {
    for at in 1..excesses.size {
      if (excesses[at] - excesses[at - 1] - change).abs() <= noise + max_slip * change.abs() {
        return true
      }
    }
  }

  change.abs() <= noise + max_slip * timing.passages[first].queued
}

// Where the queue was last empty depends on the base delay, so each of these is tried in turn.
type Base =
  | own  // The stretch's. It may include a queue that never emptied.
  | whole  // The trace's. It's wrong if the rate ever changes.
  | least  // The least delay before the stretch. It includes that packet's time at the bottleneck.
  | below_least  // The same without that time, supposing that the rate was the stretch's.

// It goes back to where the queue was empty, if a replay from there suits the stretch.
pub fn Context.around(arrivals: Arrivals, chosen: Stretch, whole: Timing) -> Context {
  claim result.start <= chosen.bounds(arrivals.records).0
    and chosen.bounds(arrivals.records).1 <= result.finish <= arrivals.records.size

  records = arrivals.records
  (first, end) = chosen.bounds(records)
  has_few_deliveries = end - first - count_lost(records[first..end]) < min_deliveries
  start = lead_in(records, first, whole.halts)
  ending = Ending.of(records, first, end, whole)
  var best = Context.fit(arrivals, start, ending, chosen)
  least = least_base(records[..start], whole.drift, per_byte: 0.0) else return best
  by_least = last_idle(records, start, whole.drift, least)
  var tried = Set.of([start])
  for base in Base.all {
    idle = match base {
      :own => last_idle(records, start, best.timing.drift, best.timing.floor)
      :whole => last_idle(records, start, whole.drift, whole.floor)
      :least => by_least
      :below_least => {
        per_byte = micros_per_byte(best.timing.rate)
        last_idle(
          records,
          start,
          whole.drift,
          least_base(records[..start], whole.drift, per_byte) else least,
        )
      }
    }

    if tried.has(idle) or (best.shows_base(by_least) and idle >= best.start) { continue }
    tried.add(idle)
    wider = Context.fit(arrivals, lead_in(records, idle, whole.halts), ending, chosen)
    if wider.is_off_pace(arrivals, first)
        or not (has_few_deliveries or wider.suits_as_well_as(best)) {
      continue
    }

    if not wider.is_busy_at(records, start) {
      if wider.shows_base(by_least) { return best }
    } else if not best.shows_base(by_least)
        or (wider.keeps_base
          and not pace.came_faster(arrivals.part(0, start), wider.start, wider.timing)) {
      best = wider
    }
  }

  if best.shows_base(by_least) { return best }

  finish = best.head_end()
  if finish <= start { return best }

  // Any queue that the trace's own packets have kept standing was built at another rate.
  first_wait = standing.first_wait(arrivals, start, finish, whole.drift, least) else return best
  queued = Context.fit(arrivals, start, ending, chosen, first_wait)
  if queued.timing.rate is not none
      and not queued.is_off_pace(arrivals, first)
      and queued.suits_as_well_as(best) {
    return Context { ..queued, hides_base: true }
  }

  best.hides_base =
    best.timing.rate is not none and best.timing.wanders(arrivals.part(best.start, finish))
  best
}

// Returns where its tail begins in the trace, or where it ends if it has none.
fn Context.head_end(self) -> Size { @start + (@edges.tail_start else return @finish) }

// `idle` is the last packet before the stretch that found the queue empty.
fn Context.shows_base(self, idle: Size) -> Bool { @start <= idle and @keeps_base }

// Rates are whole numbers, so even an exact replay may be off by a byte's time or so.
fn Context.suits_as_well_as(self, other: Context) -> Bool {
  slack = 1.0 + micros_per_byte(@timing.rate)
  if @shown.misfit <= 2.0 * other.shown.misfit + slack { return true }

  // The other's misfit is too low if it goes by the gaps, or takes most packets for stalled ones.
  F64(@shown.jitter else return false) <= 2.0 * F64(other.shown.jitter else return true) + slack
}

// It's judged from `first` to the tail.
fn Context.is_off_pace(self, arrivals: Arrivals, first: Size) -> Bool {
  end = max(first, @head_end())
  pace.is_off(arrivals.part(first, end), @timing)
}

fn Context.is_busy_at(self, records: [Record], at: Size) -> Bool {
  not @timing.found_idle(at - @start, records[at])
}

// Returns the position after the last packet that overtook one of the stretch's. One that was
// quicker than all of the stretch's shows that the delay has dropped, and not a hold.
fn past_overtakers(records: [Record], first: Size, end: Size) -> Size {
  least = records[first..end].filter_map(record => record.delay()).min() else return end
  latest = records[first..end].filter_map(record => record.arrived).max() else return end
  var finish = end
  for at in end..records.size {
    Record { sent, arrived, .. } = records[at]
    if sent + least >= latest or (records[at].delay() else least) < least { break }
    if arrived is some(time) and time < latest { finish = at + 1 }
  }

  finish
}

// Returns where the context begins, so that it cuts no stall and no run of losses. A stall shows
// only beside the deliveries before and after it.
fn lead_in(records: [Record], first: Size, found: [Halt]) -> Size {
  var start = first
  while splits_losses(records, start) { start -= 1 }
  for halt in reverse found {
    if halt.first <= start <= halt.last {
      start = records[..halt.first].find_last_where(record => record.arrived is not none) else 0
    }
  }

  start
}

// Returns where it ends, likewise.
fn lead_out(records: [Record], end: Size, found: [Halt]) -> Size {
  var finish = end
  while splits_losses(records, finish) { finish += 1 }
  for halt in found {
    if halt.first < finish <= halt.last + 1 {
      next = records[halt.last + 1..].find_where(record => record.arrived is not none)
      finish = if next is some(skipped) { halt.last + skipped + 2 } else { records.size }
    }
  }

  finish
}

// Whether this packet and the one before it were both lost.
fn splits_losses(records: [Record], at: Int) -> Bool {
  0 < at < records.size and records[at - 1].arrived is none and records[at].arrived is none
}
