// Estimates a link's rate, delay and jitter. A packet's *residual* is its delay, less its time at
// the bottleneck.
import ./link { microbits_per_byte }
import ./profile { Rate }
import ./quantile { Ranking }
import ./rate_search { best_rate, flooded_rate }
import ./spacing { Spacing }
import ./trace { Micros, Record, count_arrived }

// A rate counts as seen once it explains more delay than noise could, for this many packets.
const min_witnesses = 4
const max_drift = 0.0005  // Between two clocks. It's the most that NTP will correct.

pub data Timing {
  rate: Rate?,
  floor: Int,  // The least residual. It includes any offset between the two clocks.
  jitter: Micros?,
  passages: List<Passage>,  // One for each record.
}

// Both are in microseconds.
pub data Passage {
  queued: F64,  // Its time at the bottleneck, or for a lost packet, what that would have been.
  excess: F64,  // How far its residual is above the floor, or 0 for a lost packet.
}

// Returns none if no packet arrived. Overtaken packets, whose lateness isn't 0, don't count as
// jitter.
pub fn estimate(records: [Record], lateness: [Micros]) -> Timing? {
  require lateness.size == records.size
  claim (result is none) == records.all(record => record.arrived is none)
  claim if result is some(timing) {
    (timing.rate is none or count_arrived(records) >= 4)
      and (timing.jitter is none or count_arrived(records) >= 2)
  }

  least_delay = try records.filter_map(record => record.delay()).min()
  var replayed = timing_at(records, lateness, least_delay, best_rate(records, least_delay))
  var shows_rate = replayed.rate is not none and stands_out_from_noise(records, replayed)
  if not shows_rate and flooded_timing(records, lateness, least_delay) is some(flooded) {
    (replayed, shows_rate) = (flooded, true)
  }

  // A replay whose rate is too faint to state may still explain the delays as well as the gaps do.
  if spacing.estimate(records, lateness) is some(spaced)
      and has_lost_track(records, replayed, spaced) {
    floor = least_idle_residual(records, least_delay, spaced.rate)
    timing = Timing {
      ..timing_at(records, lateness, least_delay, spaced.rate, floor),
      jitter: spaced.jitter,
    }

    // The gaps only suggest a rate. The delays have to show it too.
    if delays_vary_beyond_rounding(records, least_delay)
        and stands_out_from_noise(records, timing) {
      return timing
    }
  }

  if shows_rate { replayed } else { timing_at(records, lateness, least_delay, none) }
}

// Any replay builds a queue at a rate this low, so it has to explain the delays better than none.
fn flooded_timing(records: [Record], lateness: [Micros], least_delay: Int) -> Timing? {
  timing = timing_at(records, lateness, least_delay, try flooded_rate(records, least_delay))
  if not stands_out_from_noise(records, timing) { return none }

  without_rate = timing_at(records, lateness, least_delay, none)
  if (try timing.jitter) < (try without_rate.jitter) { timing } else { none }
}

// A replay that has lost track of the queue leaves far more noise than the gaps show.
fn has_lost_track(records: [Record], timing: Timing, spaced: Spacing) -> Bool {
  F64(timing.jitter else return true) > 2.0 * F64(spaced.jitter) + rounding_error(records, timing)
}

// How far rounding can move the difference between two packets' delays. Round times that the replay
// explains exactly weren't rounded.
fn rounding_error(records: [Record], timing: Timing) -> F64 {
  unexplained = timing.passages.max_by(passage => passage.excess)?.excess else 0.0
  2.0 * max(min(F64(clock_tick(records)), unexplained), 1.0)
}

fn delays_vary_beyond_rounding(records: [Record], least_delay: Int) -> Bool {
  rounding = 2 * clock_tick(records)
  records.any(record => record.delay() is some(delay) and delay - least_delay > rounding)
}

// Many programs log whole milliseconds. Returns 0 if no two arrival times differ.
fn clock_tick(records: [Record]) -> Int {
  var tick = 0, previous: Micros? = none
  for record in records {
    arrived = record.arrived else continue
    tick = tick.gcd((arrived - (previous else arrived)).abs())
    previous = arrived
    if tick == 1 { break }
  }

  tick
}

// Returns what the least residual would be if no packet had waited for another.
fn least_idle_residual(records: [Record], least_delay: Int, rate: Rate) -> F64 {
  var least = F64.infinity()
  for record in records {
    delay = record.delay() else continue
    least = min(least, F64(delay - least_delay) - F64(record.size) * micros_per_byte(rate))
  }

  least
}

// Replays the trace, with residuals measured from `least_delay`. If their floor is known, no packet
// is taken to have queued for longer than that allows, which keeps a rate's error from adding up.
fn timing_at(
  records: [Record],
  lateness: [Micros],
  least_delay: Int,
  rate: Rate?,
  known_floor: F64? = none,
) -> Timing {
  claim result.rate == rate
  claim if result.jitter is not none { count_arrived(records) >= 2 }

  per_byte = micros_per_byte(rate)
  var passages = List<Passage>(), least = F64.infinity(), now = 0, backlog = 0.0
  for record in records {
    backlog = max(backlog - F64(record.sent - now), 0.0)
    now = record.sent
    queued = backlog + F64(record.size) * per_byte
    if record.delay() is some(whole_delay) {
      delay = F64(whole_delay - least_delay)
      backlog = if known_floor is some(floor) { min(queued, delay - floor) } else { queued }
      least = min(least, delay - backlog)
      passages.push(Passage { queued: backlog, excess: delay - backlog })
    } else {
      passages.push(Passage { queued, excess: 0.0 })
    }
  }

  var excesses = List<Int>()
  for at, record in records {
    invariant excesses.size <= count_arrived(records[..at])

    if record.arrived is none { continue }
    passages[at].excess -= least
    if lateness[at] == 0 { excesses.push(rounded(passages[at].excess)) }
  }

  Timing { rate, floor: least_delay + rounded(least), jitter: uniform_width(excesses), passages }
}

// Returns the width of a uniform spread that matches the values, ignoring their highest tenth.
fn uniform_width(take values: List<Int>) -> Micros? {
  if values.size < 2 { return none }
  Micros.of((try Ranking.new(values).at(90)) * 10 / 9)
}

// Jitter can pass for a short queue, and clocks that drift apart for one that fills very slowly.
fn stands_out_from_noise(records: [Record], timing: Timing) -> Bool {
  claim if result { count_arrived(records) >= min_witnesses }

  jitter = timing.jitter else return false
  var quickest = F64.infinity()
  for at, record in records {
    if record.arrived is not none { quickest = min(quickest, timing.passages[at].queued) }
  }

  bar = quickest + 2.0 * F64(jitter) + rounding_error(records, timing)
  per_byte = micros_per_byte(timing.rate)
  var witnesses = 0, busy_since = 0
  for at, record in records {
    invariant witnesses <= count_arrived(records[..at])

    if record.arrived is none { continue }
    queued = timing.passages[at].queued
    if queued <= F64(record.size) * per_byte { busy_since = record.sent }
    if queued > bar + max_drift * F64(record.sent - busy_since) { witnesses += 1 }
  }

  witnesses >= min_witnesses
}

pub fn micros_per_byte(rate: Rate?) -> F64 { F64(microbits_per_byte) / F64(rate else return 0.0) }

pub fn rounded(micros: F64) -> Int {
  micros.round().to_int() else panic("a fitted delay is on the scale of the trace's own times")
}
