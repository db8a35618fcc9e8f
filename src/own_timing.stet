// What a stretch's own packets show of the timing that was fitted to them and their context.
import ./arrivals { Arrivals }
import ./halts { Halt }
import ./jitter
import ./profile { Rate }
import ./reordering
import ./spacing
import ./stalls
import ./stretch { Stretch }
import ./timing { Passage, Timing }
import ./trace { Micros, Record, count_arrived, count_lost }
import ./units { rounded }
import ./witnesses

const min_calm = 20  // This many deliveries that no stall delayed are enough to go by.

pub data OwnTiming {
  floor: Int? = none,  // As in a Timing. It's none if stalls delayed every delivery.
  jitter: Micros? = none,
  rate: Rate? = none,
  misfit: F64 = 0.0,  // The mean delay that it leaves unexplained.
}

// Returns the timing's own values if the stretch is all of the records.
pub fn of(records: [Record], lateness: [Micros], timing: Timing, chosen: Stretch) -> OwnTiming {
  proved require timing.has_enough_arrivals(records)
  proved require not records.all(record => record.arrived is none)
  spec own = chosen.of(records)
  claim result.rate == timing.rate or (own.size < records.size and result.rate is none)
  claim result.rate is none or count_arrived(own) >= 4
  claim result.jitter is none or count_arrived(own) >= 2
  claim if own.all(record => record.arrived is none) {
    result.floor is none and result.jitter is none and result.rate is none
  }

  if chosen.of(records).size < records.size {
    return measure(Arrivals { records, lateness }, timing, chosen)
  }

  OwnTiming { floor: timing.floor, jitter: timing.jitter, rate: timing.rate }
}

pub fn measure(arrivals: Arrivals, timing: Timing, chosen: Stretch) -> OwnTiming {
  require timing.passages.size == arrivals.records.size
  spec chosen_records = chosen.of(arrivals.records)
  claim result.rate is none or (result.rate == timing.rate and count_arrived(chosen_records) >= 4)
  claim result.jitter is none or count_arrived(chosen_records) >= 2
  claim if chosen_records.all(record => record.arrived is none) { result.floor is none }

  records = arrivals.records
  (first, end) = chosen.bounds(records)
  var passages = copy timing.passages[first..end], frozen = copy timing.frozen
  if not timing.uses_delayed
      and is_mostly_queued_beside_stalls(records, timing.halts, first, end)
      and stalls.thaw(records, timing) is some(thawed) {
    (passages, frozen) = (copy thawed.passages[first..end], thawed.frozen)
  }

  frozen.grow_to(records.size, false)
  if timing.edges.tail_start is some(start) { frozen[start..].fill(true) }
  around = Arrivals { ..arrivals, frozen }
  own = around.part(first, end)
  least = least_excess(own, passages) else return OwnTiming {}
  for edit passage in passages { passage.excess = max(passage.excess - least, 0.0) }

  var spread = jitter.estimate(own, passages)
  if timing.goes_by_gaps {
    hold = reordering.usual_hold(own.records, passages, own.lateness)
    if spacing.estimate(own, hold) is some(spaced) { spread = spaced.jitter }
  }

  shows_rate = witnesses.show_rate_within(around, timing, first, end)
  OwnTiming {
    floor: timing.floor + rounded(least),
    jitter: spread,
    rate: if shows_rate { timing.rate } else { none },
    misfit: passages.sum(passage => passage.excess) / F64(end - first),
  }
}

// A link that's never idle never catches up, so a stall delays all that's in the queue with it, or
// that's sent later. A stretch may then have hardly any other deliveries to go by.
fn is_mostly_queued_beside_stalls(
  records: [Record],
  found: [Halt],
  first: Size,
  end: Size,
) -> Bool {
  var queued = 0, calm = end - first - count_lost(records[first..end])
  for halt in found {
    for at in max(halt.first, first)..min(halt.last + 1, end) {
      Record { sent, arrived, .. } = records[at]
      if arrived is none { continue }
      calm -= 1
      if halt.is_at_bottleneck and not (halt.start <= sent < halt.end) { queued += 1 }
    }
  }

  calm < min(queued, min_calm)
}

fn least_excess(arrivals: Arrivals, passages: [Passage]) -> F64? {
  claim if arrivals.records.all(record => record.arrived is none) { result is none }

  var least: F64? = none
  for at, record in arrivals.records {
    if record.arrived is none or arrivals.is_frozen(at) { continue }
    least = min(least else F64.infinity(), passages[at].excess)
  }

  least
}
