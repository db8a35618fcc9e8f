// Reads the bottleneck's rate from the gaps between packets that were sent close together.
//
// This needs the jitter to be small, and is less exact than rate_search.stet. But its errors don't
// add up, so it still works if the queue holds packets that the trace doesn't show, such as other
// people's, or ones that were lost further on.
import ./arrivals { Arrivals }
import ./jitter
import ./link { microbits_per_byte }
import ./profile { Rate }
import ./quantile { Ranking }
import ./trace { Micros, PacketSize, count_arrived }
import ./units { rounded }

const min_pairs = 20
const tolerance = 0.2  // How far a gap may be from a packet's time at the bottleneck, and match it.

// Nine tenths of the differences between two uniform draws are within this share of their range.
const usual_difference = 0.684

// How many times the ninth decile a gap or its error may be, and still count.
const max_outlier = 3.0

// How much better a rate has to explain the gaps than the sending does, in variances of one gap.
const min_evidence = 25.0

pub data Spacing { rate: Rate, jitter: Micros }

// Two packets in a row that both arrived in order. The size is the second one's.
data Pair { send_gap: F64, arrival_gap: F64, size: PacketSize }

// Returns none unless the gaps agree on a rate. `hold` is how long reordered packets are held back.
pub fn estimate(arrivals: Arrivals, hold: Int?) -> Spacing? {
  claim if result is not none { count_arrived(arrivals.records) >= min_pairs }

  // Pairs that were pulled apart give a first guess, which is biased toward long gaps.
  pairs = pairs_of(arrivals)
  guess =
    try median_rate(pairs.filter(pair => pair.send_gap < (1.0 - tolerance) * pair.arrival_gap))
  rate = try median_rate(pairs.filter(pair => pair.must_wait(guess)))

  // A receiver that polls also makes even gaps, but between them are gaps of nothing, which no
  // bottleneck would let through.
  waiting = pairs.filter(pair => pair.must_wait(rate))
  matching = waiting.count(pair => pair.error(rate).abs() <= tolerance * pair.time_at(rate))
  too_close = waiting.count(pair => pair.arrival_gap < 0.5 * pair.time_at(rate))
  if matching < min_pairs or matching < waiting.size / 3 or too_close > waiting.size / 10 {
    return none
  }

  // Gaps that stayed as they were sent can match a rate by chance, for packets of some sizes.
  changed = waiting.count(pair => pair.error(rate).abs() < (pair.arrival_gap - pair.send_gap).abs())
  if 3 * changed < 2 * waiting.size { return none }

  var errors = errors_at(waiting, rate)
  if hold is some(micros) {
    _ = jitter.remove_hidden_holds(edit errors, rounded(F64(micros) / usual_difference))
  }

  Spacing { rate, jitter: try Micros.of(try errors.at(90)) }
}

// Returns the rate at which the packets came, if they plainly came one right behind another. They
// may have been sent only a little faster, so no one gap has to show it.
pub fn pace(arrivals: Arrivals, is_left_out: [Bool]) -> Spacing? {
  claim if result is not none { count_arrived(arrivals.records) >= min_pairs }

  var pairs = pairs_of(arrivals, is_left_out)
  if pairs.size < min_pairs { return none }

  // A few of the gaps may be pauses, stalls or holds.
  longest = max_outlier * F64(try Ranking.new(pairs.map(pair => rounded(pair.arrival_gap))).at(90))
  pairs.retain(pair => pair.arrival_gap <= longest)
  guess = try mean_rate(pairs)
  worst = max_outlier * (F64(try errors_at(pairs, guess).at(90)) + 1.0)
  pairs.retain(pair => pair.error(guess).abs() <= worst)

  rate = try mean_rate(pairs)
  as_sent = pairs.sum(pair => (pair.arrival_gap - pair.send_gap).powi(2))

  // Jitter that keeps packets in order hides part of what the bottleneck did to their gaps.
  as_paced =
    pairs.sum(pair => (pair.arrival_gap - (pair.send_gap + pair.time_at(rate)) / 2.0).powi(2))
  if as_sent - as_paced <= min_evidence * (as_paced / F64(pairs.size) + 1.0) { return none }
  Spacing { rate, jitter: try Micros.of(try errors_at(pairs, rate).at(90)) }
}

fn mean_rate(pairs: [Pair]) -> Rate? {
  Rate.of(
    try (pairs.sum(pair => pair.microbits()) / pairs.sum(pair => pair.arrival_gap)).round().to_int()
  )
}

// Each is the jitter that a gap's error suggests.
fn errors_at(pairs: [Pair], rate: Rate) -> Ranking {
  Ranking.new(pairs.filter_map(pair => (pair.error(rate).abs() / usual_difference).to_int()))
}

// `is_left_out` may be empty.
fn pairs_of(arrivals: Arrivals, is_left_out: [Bool] = []) -> List<Pair> {
  claim result.size <= count_arrived(arrivals.records)

  records = arrivals.records
  var pairs = List<Pair>(), is_usable = false
  for at, second in records {
    invariant pairs.size <= count_arrived(records[..at])

    follows_usable = is_usable
    is_usable = arrivals.is_undisturbed(at) and is_left_out.get(at) != true
    if not follows_usable or not is_usable { continue }
    first = records[at - 1]
    arrival_gap = (second.arrived else continue) - (first.arrived else continue)
    pairs.push(Pair {
      send_gap: F64(second.sent - first.sent),
      arrival_gap: F64(arrival_gap),
      size: second.size,
    })
  }

  pairs
}

fn median_rate(pairs: [Pair]) -> Rate? {
  // A gap of nothing ranks as faster than any rate.
  rates =
    pairs.map(pair => (pair.microbits() / pair.arrival_gap).round().to_int() else Int.max_value())
  Rate.of(try Ranking.new(rates).at(50))
}

fn Pair.microbits(self) -> F64 { F64(@size * microbits_per_byte) }

fn Pair.time_at(self, rate: Rate) -> F64 { @microbits() / F64(rate) }

fn Pair.must_wait(self, rate: Rate) -> Bool { @send_gap < (1.0 - tolerance) * @time_at(rate) }

fn Pair.error(self, rate: Rate) -> F64 { @arrival_gap - @time_at(rate) }
