// Estimates a link's rate, delay and jitter. A packet's *residual* is its delay, less its time at
// the bottleneck.
import ./link { microbits_per_byte }
import ./profile { Rate }
import ./quantile { Ranking }
import ./rate_search { best_rate }
import ./trace { Micros, Record }

// A rate counts as seen once it explains more delay than noise could, for this many packets.
const min_witnesses = 4
const rounding_error = 2.0  // In microseconds, between two packets' times.

pub data Timing {
  rate: Rate?,
  floor: Int,  // The least residual. It includes any offset between the two clocks.
  jitter: Micros?,
  passages: List<Passage>,  // One for each record.
}

// Both are in microseconds.
pub data Passage {
  queued: F64,  // Its time at the bottleneck, or for a lost packet, what that would have been.
  excess: F64,  // How far its residual is above the floor, or 0 for a lost packet.
}

// Returns none if no packet arrived. Overtaken packets, whose lateness isn't 0, don't count as
// jitter.
pub fn estimate(records: [Record], lateness: [Micros]) -> Timing? {
  require lateness.size == records.size

  least_delay = try records.filter_map(record => record.delay()).min()
  if best_rate(records, least_delay) is some(rate) {
    timing = timing_at(records, lateness, least_delay, rate)
    if stands_out_from_jitter(records, timing) { return timing }
  }

  timing_at(records, lateness, least_delay, none)
}

fn timing_at(records: [Record], lateness: [Micros], least_delay: Int, rate: Rate?) -> Timing {
  micros_per_byte = if rate is some(known) { F64(microbits_per_byte) / F64(known) } else { 0.0 }
  var passages = List<Passage>(), least = F64.infinity(), now = 0, backlog = 0.0
  for record in records {
    backlog = max(backlog - F64(record.sent - now), 0.0)
    now = record.sent
    var passage = Passage { queued: backlog + F64(record.size) * micros_per_byte, excess: 0.0 }
    if record.delay() is some(delay) {
      backlog = passage.queued
      passage.excess = F64(delay - least_delay) - passage.queued
      least = min(least, passage.excess)
    }

    passages.push(passage)
  }

  var excesses = List<Int>()
  for at, record in records {
    if record.arrived is none { continue }
    passages[at].excess -= least
    if lateness[at] == 0 { excesses.push(rounded(passages[at].excess)) }
  }

  Timing { rate, floor: least_delay + rounded(least), jitter: uniform_width(excesses), passages }
}

// Returns the width of a uniform spread that matches the values, ignoring their highest tenth.
fn uniform_width(take values: List<Int>) -> Micros? {
  if values.size < 2 { return none }
  Micros.of((try Ranking.new(values).at(90)) * 10 / 9)
}

fn stands_out_from_jitter(records: [Record], timing: Timing) -> Bool {
  jitter = timing.jitter else return false
  var quickest = F64.infinity()
  for at, record in records {
    if record.arrived is not none { quickest = min(quickest, timing.passages[at].queued) }
  }

  bar = quickest + 2.0 * F64(jitter) + rounding_error
  var witnesses = 0
  for at, record in records {
    if record.arrived is not none and timing.passages[at].queued > bar { witnesses += 1 }
  }

  witnesses >= min_witnesses
}

pub fn rounded(micros: F64) -> Int {
  micros.round().to_int() else panic("a fitted delay is on the scale of the trace's own times")
}
