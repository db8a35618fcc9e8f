// What a stretch's own packets show of the timing that was fitted to them and their context.
import ./bottleneck
import ./halts { Halt, frozen_by }
import ./jitter
import ./profile { Rate }
import ./reordering
import ./spacing
import ./stalls
import ./stretch { Stretch }
import ./timing { Passage, Timing }
import ./trace { Micros, Record, count_arrived, count_lost }
import ./units { rounded }

const min_calm = 20  // This many deliveries that no stall delayed are enough to go by.

pub data OwnTiming {
  floor: Int? = none,  // As in a Timing. It's none if stalls delayed every delivery.
  jitter: Micros? = none,
  rate: Rate? = none,
  misfit: F64 = 0.0,  // The mean delay that it leaves unexplained.
}

// Returns the timing's own values if the stretch is all of the records.
pub fn of(records: [Record], lateness: [Micros], timing: Timing, chosen: Stretch) -> OwnTiming {
  proved require timing.has_enough_arrivals(records)
  proved require not records.all(record => record.arrived is none)
  spec own = chosen.of(records)
  claim result.rate == timing.rate or (own.size < records.size and result.rate is none)
  claim result.rate is none or count_arrived(own) >= 4
  claim result.jitter is none or count_arrived(own) >= 2
  claim if own.all(record => record.arrived is none) {
    result.floor is none and result.jitter is none and result.rate is none
  }

  if chosen.of(records).size < records.size { return measure(records, lateness, timing, chosen) }
  OwnTiming { floor: timing.floor, jitter: timing.jitter, rate: timing.rate }
}

pub fn measure(
  records: [Record],
  lateness: [Micros],
  timing: Timing,
  chosen: Stretch,
) -> OwnTiming {
  require lateness.size == records.size, timing.passages.size == records.size
  spec arrivals = count_arrived(chosen.of(records))
  claim result.rate is none or (result.rate == timing.rate and arrivals >= 4)
  claim result.jitter is none or arrivals >= 2
  claim if chosen.of(records).all(record => record.arrived is none) { result.floor is none }

  (first, end) = chosen.bounds(records)
  (own, own_lateness) = (records[first..end], lateness[first..end])
  var passages = copy timing.passages[first..end], uses_delayed = timing.uses_delayed
  if not uses_delayed
      and is_mostly_queued_beside_stalls(records, timing.halts, first, end)
      and stalls.thaw(records, timing) is some(thawed) {
    (passages, uses_delayed) = (copy thawed[first..end], true)
  }

  var all_frozen = frozen_by(timing.halts, records.size, uses_delayed)
  all_frozen[records.size - timing.tail..].fill(true)
  is_frozen = all_frozen[first..end]
  least = least_excess(own, passages, is_frozen) else return OwnTiming {}
  for edit passage in passages { passage.excess = max(passage.excess - least, 0.0) }

  var spread = jitter.estimate(own, passages, own_lateness, is_frozen)
  if timing.goes_by_gaps {
    hold = reordering.usual_hold(own, passages, own_lateness)
    if spacing.estimate(own, own_lateness, is_frozen, hold) is some(spaced) {
      spread = spaced.jitter
    }
  }

  shows_rate = bottleneck.is_witnessed(records, all_frozen, timing, first, end)
  OwnTiming {
    floor: timing.floor + rounded(least),
    jitter: spread,
    rate: if shows_rate { timing.rate } else { none },
    misfit: passages.sum(passage => passage.excess) / F64(own.size),
  }
}

// A link that's never idle never catches up, so a stall delays all that's in the queue with it, or
// that's sent later. A stretch may then have hardly any other deliveries to go by.
fn is_mostly_queued_beside_stalls(
  records: [Record],
  found: [Halt],
  first: Size,
  end: Size,
) -> Bool {
  var queued = 0, calm = end - first - count_lost(records[first..end])
  for halt in found {
    for at in max(halt.first, first)..min(halt.last + 1, end) {
      Record { sent, arrived, .. } = records[at]
      if arrived is none { continue }
      calm -= 1
      if halt.is_at_bottleneck and not (halt.start <= sent < halt.end) { queued += 1 }
    }
  }

  calm < min(queued, min_calm)
}

fn least_excess(records: [Record], passages: [Passage], is_frozen: [Bool]) -> F64? {
  claim if records.all(record => record.arrived is none) { result is none }

  var least: F64? = none
  for at, record in records {
    if record.arrived is none or is_frozen[at] { continue }
    least = min(least else F64.infinity(), passages[at].excess)
  }

  least
}
