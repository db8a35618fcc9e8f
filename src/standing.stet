// Finds a queue that the trace's own packets keep standing as a stretch begins, with no replay.
//
// They then arrive one right behind another, at the bottleneck's pace. On a new route, or in
// someone else's queue, they arrive about as they were sent.
import ./arrivals { Arrivals }
import ./drift { Drift }
import ./pace
import ./spacing { Spacing }
import ./trace { Micros }
import ./units { micros_per_byte }

const gaps_ahead = 3  // One of them may be spoiled by a stall, or a loss further on.

// Returns about how long the packet at `start` would wait, if the base delay is `least`. Returns
// none unless such a queue stands from there to `finish`.
pub fn first_wait(
  arrivals: Arrivals,
  start: Size,
  finish: Size,
  clocks: Drift,
  least: Int,
) -> Micros? {
  if finish <= start { return none }
  records = arrivals.records
  now = records[start].sent
  ahead = records[..start].find_last_where(
    record => clocks.delay_of(record) is some(delay) and record.sent + delay - least <= now
  ) else 0
  spaced = try pace.of(arrivals.part(ahead, finish))
  delays = records[start..finish].filter_map(record => clocks.delay_of(record))
  if (try delays.min()) <= least + 2 * spaced.jitter { return none }

  first = start + try records[start..finish].find_where(record => record.arrived is not none)
  if not ends_at_pace(arrivals.part(0, first + 1), spaced) { return none }
  Micros.of(records[first].sent + delays[0] - least - now)
}

// Whether most of the last few gaps between arrivals match it.
fn ends_at_pace(arrivals: Arrivals, spaced: Spacing) -> Bool {
  var later: Micros? = none, bytes = 0, gaps = 0, matching = 0
  for at, record in reverse arrivals.records {
    arrived = record.arrived else continue
    if arrivals.lateness[at] == 0 {
      if later is some(time) {
        error = F64(time - arrived) - F64(bytes) * micros_per_byte(spaced.rate)
        if error.abs() <= 2.0 * F64(spaced.jitter + 1) { matching += 1 }
        gaps += 1
        if gaps == gaps_ahead { break }
      }

      (later, bytes) = (arrived, 0)
    }

    bytes += record.size
  }

  2 * matching > gaps
}
