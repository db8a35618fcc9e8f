// Measures a trace's stalls, and keeps their delay out of the rest of the fit.
import ./bottleneck { Timing }
import ./halts { Halt }
import ./pauses { shortest_pause }
import ./profile { Period }
import ./trace { Micros, Record }

const max_rounds = 4

// Frequent stalls can pass for jitter, so the first round allows for no more of it than this.
const first_noise = 10_000

pub data Stalls {
  count: Size = 0,  // Of the whole ones.
  longest: Micros = 0,
  period: Period? = none,
  length: Micros? = none,
}

pub fn measure(records: [Record], found: [Halt]) -> Stalls {
  claim (result.period is none) == (result.length is none)
  claim if result.period is some(period) and result.length is some(length) { length < period }
  claim if result.count == 0 { result.period is none }

  lengths = found.filter(halt => halt.is_measured).map(halt => halt.length)
  longest = lengths.max() else return Stalls {}

  // A gap between packets is a pause if even the longest stall could have come and gone in it.
  watched = pauses.active_times(records, max(shortest_pause, longest)).last() else never
  (period, length) = (watched / lengths.size, lengths.sum() / lengths.size)
  stalls = Stalls { count: lengths.size, longest }
  if length < period { Stalls { ..stalls, period, length } } else { stalls }
}

// Stalls are found by a timing, and spoil it until they're found. So we go back and forth until it
// settles. Returns none if no packet arrived.
pub fn timing_of(records: [Record], lateness: [Micros]) -> Timing? {
  require lateness.size == records.size
  claim (result is none) == records.all(record => record.arrived is none)
  claim if result is some(timing) { timing.has_enough_arrivals(records) }

  plain = try bottleneck.estimate(records, lateness, List.filled(records.size, false))
  with_stalls(records, lateness, plain) else plain
}

// Returns none if there are no stalls.
fn with_stalls(records: [Record], lateness: [Micros], plain: Timing) -> Timing? {
  require lateness.size == records.size
  claim if result is some(timing) { timing.has_enough_arrivals(records) }

  var noise = min(halts.noise_in(records, lateness, plain), first_noise), rate = plain.rate
  var timing = try allowing_for(records, lateness, halts.find(records, lateness, plain, noise))
  for _ in 1..max_rounds {
    new_noise = halts.noise_in(records, lateness, timing)
    if is_within(new_noise, noise, one_in: 10)
        and is_within(timing.rate else 0, rate else 0, one_in: 1000) {
      break
    }

    (noise, rate) = (new_noise, timing.rate)
    timing = try allowing_for(records, lateness, halts.find(records, lateness, timing, noise))
  }

  timing
}

fn is_within(a: Int, b: Int, one_in: Int) -> Bool { (a - b).abs() <= b / one_in }

// Returns none if there are no halts.
fn allowing_for(records: [Record], lateness: [Micros], take found: List<Halt>) -> Timing? {
  require lateness.size == records.size
  claim if result is some(timing) { timing.has_enough_arrivals(records) }

  if found.is_empty() { return none }

  var is_frozen = List.filled(records.size, false)
  for halt in found { is_frozen[halt.first..=halt.last].fill(true) }
  Timing { ..try bottleneck.estimate(records, lateness, is_frozen), halts: found }
}
