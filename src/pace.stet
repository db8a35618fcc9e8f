// Checks a stretch's timing against the *pace* at which its packets arrived. While the bottleneck
// is busy, that's its rate, so this shows where the link was another than the timing supposes.
import ./arrivals { Arrivals }
import ./spacing { Spacing }
import ./timing { Timing }
import ./trace { Micros, Record, largest_delivered }
import ./units { micros_per_byte }

const max_rate_error = 0.03  // Of a rate that's read from the gaps.
const min_speedup = 1.03     // Less than this may be an error in the rate.

// Overflows take no time, so the gaps across them count too. The time that they were sent in is cut
// out, since a full queue lets packets in only at its own pace. Where the link was idle, the
// gaps are the sender's, so those are left out. `was_idle` may be empty.
pub fn of(arrivals: Arrivals, was_idle: [Bool] = []) -> Spacing? {
  Arrivals { records, lateness, .. } = arrivals
  var delivered = List<Record>(), their_lateness = List<Micros>(), sent = 0
  var is_left_out = List<Bool>()
  for at, record in records {
    if record.arrived is none { continue }
    if at > 0 { sent += record.sent - records[at - 1].sent }
    delivered.push(Record { ..record, sent })
    their_lateness.push(lateness[at])
    is_left_out.push(was_idle.get(at) == true)
  }

  spacing.pace(Arrivals { records: delivered, lateness: their_lateness }, is_left_out)
}

// A timing that goes by the gaps is kept from slipping, so a wrong rate may leave no misfit.
pub fn is_off(arrivals: Arrivals, timing: Timing) -> Bool {
  if not timing.goes_by_gaps { return false }
  pace = of(arrivals, may_have_found_idle(arrivals, timing)) else return false
  per_byte = micros_per_byte(timing.rate)

  // Its rate comes from one typical gap, which a coarse clock can move by half a tick.
  rounding = timing.rounding(arrivals) / 4.0 / F64(largest_delivered(arrivals.records))
  (micros_per_byte(pace.rate) - per_byte).abs() > max(max_rate_error * per_byte, rounding)
}

// Whether each packet may have found the bottleneck idle. It goes by their delays, since a replay
// at too high a rate runs dry. A timing that begins with a standing queue supposes that none did.
fn may_have_found_idle(arrivals: Arrivals, timing: Timing) -> List<Bool> {
  noise = 2.0 * F64(timing.jitter else 0) + timing.rounding(arrivals)
  arrivals.records.map(
    record => timing.edges.first_wait == 0
      and timing.drift.delay_of(record) is some(delay)
      and F64(delay - timing.floor) <= F64(record.size) * micros_per_byte(timing.rate) + noise
  )
}

// Whether the packets from `first` on arrived plainly sooner than the timing's rate allows.
pub fn came_faster(arrivals: Arrivals, first: Size, timing: Timing) -> Bool {
  noise = 2.0 * F64(timing.jitter else return false) + timing.rounding(arrivals)
  var since: Micros? = none, needed = 0.0
  for at, record in arrivals.records {
    arrived = record.arrived else continue
    needed += F64(record.size) * micros_per_byte(timing.rate)
    if at >= first and since is some(time) {
      if min_speedup * (F64(arrived - time) + noise) < needed { return true }
    } else if arrivals.lateness[at] == 0 {
      (since, needed) = (arrived, 0.0)
    }
  }

  false
}
