// Works out each packet's *level*, which is how long it spent at the bottleneck, or would have.
import ./backlog { Backlog }
import ./pauses
import ./timing { Passage, Timing }
import ./trace { Micros, Record }
import ./units { micros_per_byte }

// After a loss, what the last delivered packet showed of the queue is trusted for this much longer.
const sighting_lifetime = 100_000.0

// If the rate is unknown, we guess that it's this many times the sender's average. A low guess is
// the safer one, since a high one would drain in the middle of an overflow.
const guessed_speedup = 4.0

pub fn replayed(timing: Timing) -> List<F64> { timing.passages.map(passage => passage.queued) }

// Adds to each replayed level the extra delay of the last packet that arrived in order.
pub fn seen(records: [Record], passages: [Passage], lateness: [Micros]) -> List<F64> {
  require passages.size == records.size, lateness.size == records.size
  claim result.size == records.size

  var levels = List<F64>(), excess = 0.0, lost_since: Micros? = none
  for at, record in records {
    if lost_since is some(time) and F64(record.sent - time) > excess + sighting_lifetime {
      excess = 0.0
    }

    levels.push(passages[at].queued + excess)

    if record.arrived is none {
      lost_since = lost_since else record.sent
    } else if lateness[at] == 0 {
      (excess, lost_since) = (passages[at].excess, none)
    }
  }

  levels
}

// How long each packet would have waited at the guessed rate, if none were lost. Its own size is
// left out, since radio noise also loses more of the large ones.
pub fn guessed(records: [Record]) -> List<F64> {
  claim result.size == records.size

  span = pauses.active_span(records)
  per_byte = F64(span) / F64(records.sum(record => record.size)) / guessed_speedup
  var levels = List<F64>(), backlog = Backlog {}
  for record in records {
    backlog.drain_to(record.sent)
    levels.push(backlog.wait)
    backlog.add(F64(record.size) * per_byte)
  }

  levels
}

pub fn highest_delivered(records: [Record], levels: [F64]) -> F64 {
  require levels.size == records.size
  claim identical(result, 0.0) or any at in 0..records.size {
    records[at].arrived is not none and identical(result, levels[at])
  }

  var top = 0.0
  for at, record in records {
    if record.arrived is not none and levels[at] > top { top = levels[at] }
  }

  top
}

// How far a level can be from what the queue counted. Most routers free a packet's room only once
// all of it has been sent.
pub fn blur(records: [Record], timing: Timing) -> F64 {
  largest = records.max_by(record => record.size)?.size else 0
  F64(timing.jitter else 0) + F64(largest) * micros_per_byte(timing.rate)
}
