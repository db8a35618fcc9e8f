// Finds the bottleneck rate that best explains a trace's delays.
//
// Replaying the delivered packets through a queue of some rate says how long each spent there. The
// rest of its delay is its *residual*. Noise only ever adds delay, so the right rate is the one
// that leaves the residuals closest, on average, to the least of them. A packet that was late for
// some other reason doesn't move that minimum, however late it was.
import ./arrivals { Arrivals }
import ./drift { Baseline }
import ./link { microbits_per_byte }
import ./pauses
import ./profile { Rate, max_rate }
import ./trace { Micros, Record, count_lost }
import ./units { micros_per_byte }

const lanes = 16         // How many rates one pass over the trace tries.
const passes = 10        // Each narrows the range 8 times, so the last has 7 digits right.
const coarse_passes = 2  // After these, the range is usually within a quarter of the rate.

// Gaps that differ by less than this factor may differ only by noise.
const gap_tolerance = 1.25

const min_flood_loss = 0.1  // The share of its packets that a flooded link loses, at least.

data Trial {
  gap: F64,           // The mean residual, less the least.
  is_too_slow: Bool,  // Whether a slightly higher rate has a smaller gap.
}

// Returns none if no rate is fast enough. Any other answer may still be due to noise.
pub fn best_rate(arrivals: Arrivals, baseline: Baseline) -> Rate? {
  search(arrivals, baseline, 1.0, F64(max_rate), first_pass: 0)
}

// A small queue that's flooded throughout has so narrow a minimum that the coarse passes can step
// over it. But that link is hardly ever idle, so its rate is near the rate of its deliveries.
pub fn flooded_rate(arrivals: Arrivals, baseline: Baseline) -> Rate? {
  if F64(count_lost(arrivals.records)) < min_flood_loss * F64(arrivals.records.size) { return none }

  span = pauses.busy_span(arrivals.records)
  if span == 0 { return none }

  delivery_rate = delivered_microbits(arrivals.records) / F64(span)
  search(arrivals, baseline, 0.9 * delivery_rate, 2.0 * delivery_rate, first_pass: coarse_passes)
}

// Returns the rate at which the deliveries would build a queue whose delay rises at this slope.
pub fn filling_rate(records: [Record], slope: F64) -> Rate? {
  first = try records.find_where(record => record.arrived is not none)
  last = try records.find_last_where(record => record.arrived is not none)
  time = F64(records[last].sent - records[first].sent) * (1.0 + slope)
  Rate.of(try (delivered_microbits(records[first..last]) / time).round().to_int())
}

fn delivered_microbits(records: [Record]) -> F64 {
  bytes = records.sum(record => if record.arrived is none { 0 } else { record.size })
  F64(bytes) * F64(microbits_per_byte)
}

fn search(
  arrivals: Arrivals,
  baseline: Baseline,
  slowest: F64,
  fastest: F64,
  first_pass: Int,
) -> Rate? {
  // The passes are faster with an entry for every packet, even if none is frozen.
  none_frozen = List.filled(arrivals.records.size - arrivals.frozen.size, false)
  is_frozen = if arrivals.frozen.is_empty() { none_frozen[..] } else { arrivals.frozen }

  var best: F64? = none, low = slowest, high = fastest
  for pass in first_pass..passes {
    step = (high / low).pow(1.0 / F64(lanes))
    var rates = [0.0; lanes]
    for lane in 0..lanes { rates[lane] = low * step.powi(lane + 1) }

    trials = try_rates(arrivals.records, is_frozen, arrivals.edges.first_wait, baseline, rates)
    chosen = choose(trials, is_coarse: pass < coarse_passes) else {
      // The coarse passes favor low rates, so the first fine one may have to look higher.
      if best is none or pass != coarse_passes { break }
      (low, high) = (high, 2.0 * high)
      continue
    }

    rate = rates[chosen]
    (best, low, high) = (rate, rate / step, rate * step)
  }

  Rate.of(try (try best).round().to_int())
}

// Returns the lowest rate whose gap is about the best. Far from the right rate the gap has false
// minima, so its slope only counts once we're close.
fn choose(trials: [Trial], is_coarse: Bool) -> Int? {
  gaps =
    trials.map(trial => if is_coarse or not trial.is_too_slow { trial.gap } else { F64.infinity() })
  least = try gaps.min()
  if least == F64.infinity() { return none }
  gaps.find_where(gap => gap <= least * gap_tolerance)
}

// Raising the rate raises each residual in proportion to the bytes that its packet waited for. So
// it narrows the gap if the packet with the least residual waited for more bytes than the average.
//
// This is bottleneck.timing_at's replay. For speed it keeps the waits in an array, and not in a
// Backlog for each rate, so that vector instructions can try all the rates at once. It takes plain
// lists in place of Arrivals for speed too.
simd fn try_rates(
  records: [Record],
  is_frozen: [Bool],
  first_wait: Micros,
  baseline: Baseline,
  rates: [F64; lanes],
) -> [Trial; lanes] {
  var micros_per_byte = [0.0; lanes]
  for lane in 0..lanes {
    micros_per_byte[lane] = F64(microbits_per_byte) / rates[lane]
  }

  var backlog = [F64(first_wait); lanes]
  var busy_bytes = [0.0; lanes]  // Since it was last idle.
  var least = [F64.infinity(); lanes], bytes_of_least = [0.0; lanes]
  var total = [0.0; lanes], total_bytes = [0.0; lanes]
  var now = records[0].sent, count = 0.0
  for at, record in records {
    delay = F64(baseline.height_of(record) else continue)
    elapsed = F64(record.sent - now)
    size = F64(record.size)
    now = record.sent
    for lane in 0..lanes {
      is_busy = backlog[lane] > elapsed
      wait = if is_busy { backlog[lane] - elapsed } else { 0.0 }
      backlog[lane] = wait + size * micros_per_byte[lane]
      busy_bytes[lane] = size + if is_busy { busy_bytes[lane] } else { 0.0 }
    }

    if is_frozen[at] { continue }
    count += 1.0
    for lane in 0..lanes {
      residual = delay - backlog[lane]
      is_least = residual < least[lane]
      least[lane] = if is_least { residual } else { least[lane] }
      bytes_of_least[lane] = if is_least { busy_bytes[lane] } else { bytes_of_least[lane] }
      total[lane] += residual
      total_bytes[lane] += busy_bytes[lane]
    }
  }

  var trials = [Trial { gap: 0.0, is_too_slow: false }; lanes]
  for lane in 0..lanes {
    trials[lane] = Trial {
      gap: (total[lane] / count - least[lane]).abs(),  // Rounding can take a gap of 0 below 0.
      is_too_slow: bytes_of_least[lane] * count > total_bytes[lane],
    }
  }

  trials
}
