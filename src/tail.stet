// A stretch's *tail* is the packets that are still in the queue as it ends. If the link speeds up
// just then, their arrivals say nothing about the stretch, though they took their room in its
// queue.
import ./arrivals { Arrivals }
import ./backlog { Backlog }
import ./base_delay { least_base }
import ./drift { Drift }
import ./halts { Stopwatch }
import ./pace
import ./timing { Passage, Timing }
import ./trace { Record }
import ./units { micros_per_byte }

// Returns where the tail begins, if the stretch is these records from `first` on.
pub fn start(records: [Record], first: Size, clocks: Drift) -> Size {
  // The stretch may have been chosen a little too long, and the overflows then end before it does.
  end = records[records.size - 1].sent
  length = end - records[first].sent
  last_loss = records.last_where(record => record.arrived is none)?.sent else end
  change = if end - last_loss <= length / 10 { last_loss } else { end }

  // No packet took longer to send than it would have at the rate of the stretch's deliveries, or
  // at the lowest rate that there is.
  bytes = records[first..].sum(record => if record.arrived is none { 0 } else { record.size })
  base = least_base(records, clocks, min(F64(length) / F64(bytes), micros_per_byte(1)))
    else panic("the stretch has a delivery")
  records.find_last_where(
    record => clocks.delay_of(record) is some(delay) and record.sent + delay - base <= change
  ) else 0
}

// Whether a timing that was fitted to these arrivals is so rough that a tail may be to blame.
pub fn may_have_spoiled(arrivals: Arrivals, timing: Timing) -> Bool {
  timing.goes_by_gaps or timing.wanders(arrivals)
}

// Whether the arrivals from `first` on came faster than the others, and made the timing worse.
pub fn has_spoiled(
  arrivals: Arrivals,
  first: Size,
  with_tail: Timing,
  without_tail: Timing,
) -> Bool {
  (with_tail.goes_by_gaps or (with_tail.jitter else 0) > (without_tail.jitter else 0))
    and pace.came_faster(arrivals, first, without_tail)
}

// Returns a passage for each record, by carrying on the replay of those before the tail. Only
// deliveries take room, and the clock stops for stalls.
pub fn replay(records: [Record], head: Timing) -> List<Passage> {
  claim result.size == records.size

  last_loss = records.find_last_where(record => record.arrived is none) else 0
  var passages = List<Passage>()
  var stalled = Stopwatch.new(head.halts)
  var backlog = Backlog {}
  for at, record in records {
    backlog.drain_to(record.sent - stalled.at(record.sent))
    var queued = backlog.wait + F64(record.size) * micros_per_byte(head.rate)

    // After the last loss, packets may have found the link faster already.
    if at > last_loss and head.drift.delay_of(record) is some(delay) {
      queued = min(queued, F64(delay - head.floor))
    }

    passage = head.passages.get(at) else Passage { queued, excess: 0.0 }
    if record.arrived is not none { backlog.wait = passage.queued }
    passages.push(passage)
  }

  passages
}
