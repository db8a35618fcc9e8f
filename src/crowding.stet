// Finds the packets that earlier random losses may have crowded out of the queue.
//
// A burst can strike behind the bottleneck, as on wifi that follows a slow line. Its packets have
// then taken their room in the queue, which a replay of just the deliveries doesn't show.
import ./backlog { Backlog }
import ./halts { Stopwatch }
import ./outages
import ./timing { Timing }
import ./trace { Record, in_sending_order }
import ./units { micros_per_byte }

// Its levels are times at the bottleneck, in microseconds.
pub data Queue {
  room: F64,
  safe_level: F64,   // Above this, noise may hide that it's full.
  is_certain: Bool,  // Whether the losses plainly show that room, or we only suspect it.
}

// Returns `is_full`, with those packets added.
pub fn add_crowded_out(
  records: [Record],
  timing: Timing,
  queue: Queue,
  is_full: [Bool],
) -> List<Bool> {
  require timing.passages.size == records.size, is_full.size == records.size
  proved require in_sending_order(records)
  claim includes(result, is_full)

  // An outage's packets take no room. Overflows that make the bursts look long can hide an outage
  // among them, so we look for outages again once those are found.
  is_down = outages.find(records, is_full).is_down
  crowded = replay(records, timing, queue, is_full, is_down)
  is_down_now = outages.find(records, crowded).is_down
  if is_down_now == is_down {
    crowded
  } else {
    replay(records, timing, queue, is_full, is_down_now)
  }
}

spec fn includes(more: [Bool], fewer: [Bool]) -> Bool {
  more.size == fewer.size and every at in 0..fewer.size {
    if fewer[at] { more[at] }
  }
}

// The supposed backlog has every random loss in it. The possible one is cut back to what each
// delivery's delay allows, and only it gets the margin for noise. Otherwise a busy link whose
// bursts strike before the bottleneck would always seem nearly full, and show no random loss.
// The clock stops for stalls.
fn replay(
  records: [Record],
  timing: Timing,
  queue: Queue,
  is_full: [Bool],
  is_down: [Bool],
) -> List<Bool> {
  require is_full.size == records.size
  claim includes(result, is_full)

  per_byte = micros_per_byte(timing.rate)
  var crowded = copy is_full, supposed = Backlog {}, possible = Backlog {}
  var stalled = Stopwatch.new(timing.halts)
  for at, record in records {
    time = record.sent - stalled.at(record.sent)
    supposed.drain_to(time)
    possible.drain_to(time)

    needed = F64(record.size) * per_byte
    if queue.is_certain and supposed.wait + needed > queue.room { crowded[at] = true }
    if is_down[at] { continue }
    if possible.wait + needed > queue.safe_level { crowded[at] = true }

    if record.arrived is none {
      if supposed.wait + needed <= queue.room { supposed.add(needed) }
      if possible.wait + needed <= queue.room { possible.add(needed) }
    } else {
      supposed.add_within(needed, queue.room)
      possible.add_within(needed, timing.passages[at].queued + timing.passages[at].excess)
    }
  }

  crowded
}
