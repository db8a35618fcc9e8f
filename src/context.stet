// A stretch is fitted with the packets around it, its *context*.
//
// A stretch can begin or end partway through an outage, a stall or a queue that earlier packets
// filled. Cut out by itself, it would show those as random loss, jitter or a longer delay.
import ./arrivals { Arrivals, Edges }
import ./own_timing { OwnTiming }
import ./pace
import ./reordering
import ./stalls
import ./stretch { Stretch }
import ./timing { Timing }
import ./trace { Record }
import ./units { micros_per_byte }

const max_slip = 0.05  // Errors in the lengths of stalls may add up to this share of a wait.

// The trace's records from `start` to `finish`, and the timing that was fitted to them.
pub data Context {
  start: Size,
  finish: Size,
  edges: Edges,
  timing: Timing,
  shown: OwnTiming,
  keeps_base: Bool,  // Whether its replay carries the first packets' base delay into the stretch.
  hides_base: Bool = false,  // Whether the stretch has a queue of unknown length throughout.
}

pub fn Context.new(
  records: [Record],
  start: Size,
  finish: Size,
  chosen: Stretch,
  edges: Edges,
) -> Context {
  claim result.start == start and result.finish == finish

  part = records[start..finish]
  lateness = reordering.lateness(part)
  timing = stalls.timing_of(part, lateness, edges) else panic("the stretch has a delivery")
  arrivals = Arrivals { records: part, lateness }
  shown = own_timing.measure(arrivals, timing, chosen)
  keeps_base = carries_base(arrivals, timing, chosen, shown)
  Context { start, finish, edges, timing, shown, keeps_base }
}

// A replay at the wrong rate slips bit by bit. A new route moves the base delay in one step.
fn carries_base(arrivals: Arrivals, timing: Timing, chosen: Stretch, shown: OwnTiming) -> Bool {
  floor = shown.floor else return true
  first = chosen.bounds(arrivals.records).0
  if pace.is_off(arrivals.part(0, first), timing) { return false }

  marked = timing.mark_frozen(arrivals)
  var excesses = List<F64>()
  for at in 0..arrivals.records.size {
    if not marked.is_undisturbed(at) { continue }
    excesses.push(timing.passages[at].excess)
    if at >= first { break }
  }

  change = F64(floor - timing.floor) - (excesses.first() else return true)
  noise = 2.0 * F64((shown.jitter else 0) + 1)
  if change.abs() > 2.0 * noise {
    for at in 1..excesses.size {
      if (excesses[at] - excesses[at - 1] - change).abs() <= noise + max_slip * change.abs() {
        return true
      }
    }
  }

  change.abs() <= noise + max_slip * timing.passages[first].queued
}

// `idle` is the last packet before the stretch that found the queue empty.
pub fn Context.shows_base(self, idle: Size) -> Bool { @start <= idle and @keeps_base }

// Returns where its tail begins in the trace, or where it ends if it has none.
pub fn Context.head_end(self) -> Size { @start + (@edges.tail_start else return @finish) }

// Rates are whole numbers, so even an exact replay may be off by a byte's time or so.
pub fn Context.suits_as_well_as(self, other: Context) -> Bool {
  slack = 1.0 + micros_per_byte(@timing.rate)
  if @shown.misfit <= 2.0 * other.shown.misfit + slack { return true }

  // The other's misfit is too low if it goes by the gaps, or takes most packets for stalled ones.
  F64(@shown.jitter else return false) <= 2.0 * F64(other.shown.jitter else return true) + slack
}

// It's judged from `first` to the tail.
pub fn Context.is_off_pace(self, arrivals: Arrivals, first: Size) -> Bool {
  end = max(first, @head_end())
  pace.is_off(arrivals.part(first, end), @timing)
}

pub fn Context.is_busy_at(self, records: [Record], at: Size) -> Bool {
  not @timing.found_idle(at - @start, records[at])
}
