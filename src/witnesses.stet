// Tells whether a trace's delays really show the rate that was fitted to them. A *witness* is a
// packet that the rate says was at the bottleneck for longer than noise could explain.
import ./arrivals { Arrivals }
import ./drift { max_drift }
import ./timing { Timing }
import ./trace { count_arrived }

const min_witnesses = 4

// Jitter can pass for a short queue, and clocks that drift apart for one that fills very slowly.
pub fn show_rate(arrivals: Arrivals, timing: Timing) -> Bool {
  claim if result { count_arrived(arrivals.records) >= min_witnesses }

  are_enough(arrivals, timing, 0, arrivals.records.size, drift: max_drift)
}

// Whether the packets from `first` to `end` show a rate that all of them together do. That has
// already ruled out drift.
pub fn show_rate_within(arrivals: Arrivals, timing: Timing, first: Size, end: Size) -> Bool {
  require first <= end <= arrivals.records.size
  claim if result { count_arrived(arrivals.records[first..end]) >= min_witnesses }

  are_enough(arrivals, timing, first, end, drift: 0.0)
}

// `drift` is the share of the time since the link was last idle that counts as noise too.
fn are_enough(arrivals: Arrivals, timing: Timing, first: Size, end: Size, drift: F64) -> Bool {
  require first <= end <= arrivals.records.size
  claim if result { count_arrived(arrivals.records[first..end]) >= min_witnesses }

  bar = noise_bar(arrivals, timing) else return false
  candidates = arrivals.records[first..end]
  var witnesses = 0, busy_since = arrivals.records[0].sent
  for done, record in candidates {
    invariant witnesses <= count_arrived(candidates[..done])

    if record.arrived is none { continue }
    at = first + done
    if timing.found_idle(at, record) { busy_since = record.sent }
    noise = bar + drift * F64(record.sent - busy_since)
    if not arrivals.is_frozen(at) and timing.passages[at].queued > noise { witnesses += 1 }
    if witnesses >= min_witnesses { return true }
  }

  false
}

// Returns the longest time at the bottleneck that jitter and rounding could explain.
fn noise_bar(arrivals: Arrivals, timing: Timing) -> F64? {
  noise = try timing.jitter
  var quickest = if timing.edges.first_wait > 0 { 0.0 } else { F64.infinity() }
  for at, record in arrivals.records {
    if record.arrived is not none { quickest = min(quickest, timing.passages[at].queued) }
  }

  quickest + 2.0 * F64(noise) + timing.rounding(arrivals)
}
