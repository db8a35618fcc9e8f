// What the fit makes of a trace's delays. A packet's *residual* is its delay, less its time at the
// bottleneck and the clocks' drift.
import ./arrivals { Arrivals, Edges }
import ./drift { Drift }
import ./halts { Halt }
import ./profile { Rate }
import ./trace { Micros, Record, count_arrived }
import ./units { micros_per_byte }

const neighbors = 12  // This many packets show most of the jitter's width.

pub data Timing {
  rate: Rate?,
  floor: Int,  // The least residual. It includes any offset between the two clocks.
  drift: Drift,
  jitter: Micros?,
  passages: List<Passage>,  // One for each record.
  halts: List<Halt> = [],   // The stalls that the rest allows for.
  frozen: List<Bool> = [],  // Whether they froze each record. It may be empty if there are none.
  edges: Edges = Edges {},  // Those of the arrivals' edges that it could allow for.
  // Whether it goes by the packets that stalls delayed at the bottleneck.
  uses_delayed: Bool = false,
  goes_by_gaps: Bool = false,  // Whether the rate and the jitter come from spacing.stet.
}

// Both are in microseconds.
pub data Passage {
  queued: F64,  // Its time at the bottleneck, or for a lost packet, what that would have been.
  excess: F64,  // How far its residual is above the floor, or 0 for a lost or a frozen packet.
}

pub spec fn Timing.has_enough_arrivals(self, records: [Record]) -> Bool {
  (@rate is none or count_arrived(records) >= 4)
    and (@jitter is none or count_arrived(records) >= 2)
}

// Returns the arrivals that it was fitted to, with the packets that its stalls froze.
pub fn Timing.mark_frozen(self, arrivals: Arrivals) -> Arrivals {
  Arrivals { ..arrivals, frozen: @frozen }
}

// Whether the record at this position waited for no other in the replay.
pub fn Timing.found_idle(self, at: Size, record: Record) -> Bool {
  @passages[at].queued <= F64(record.size) * micros_per_byte(@rate)
}

// Whether its jitter is much wider than the delays of neighboring packets are spread.
pub fn Timing.wanders(self, arrivals: Arrivals) -> Bool {
  var total = 0.0, count = 0, low = 0.0, high = 0.0
  for at, record in arrivals.records {
    if record.arrived is none or arrivals.lateness[at] > 0 { continue }
    excess = @passages[at].excess
    if count % neighbors == 0 { (low, high) = (excess, excess) }
    (count, low, high) = (count + 1, min(low, excess), max(high, excess))
    if count % neighbors == 0 { total += high - low }
  }

  F64(@jitter else 0) * F64(count / neighbors) > 2.0 * total
}

// How far rounding can move the difference between two packets' delays. Round times that the replay
// explains exactly weren't rounded.
pub fn Timing.rounding(self, arrivals: Arrivals) -> F64 {
  unexplained = @passages.max_by(passage => passage.excess)?.excess else 0.0
  2.0 * max(min(F64(arrivals.clock_tick()), unexplained), 1.0)
}
