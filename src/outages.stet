// Tells outages from bursts of random loss. An outage is a run of losses that lasts a long time,
// and has more packets than the trace's other bursts make believable, or is one of far too many
// that are as long.
import ./likelihood
import ./pauses { shortest_pause }
import ./profile { Period }
import ./stretch { Stretch }
import ./trace { Micros, Record, all_arrived, in_sending_order }

const min_duration = 200_000
const min_packets = 5

// How many bursts we can expect to mistake for outages: a few in a thousand outages, or one in a
// hundred traces.
const mistakes_per_outage = 0.002
const mistakes_per_trace = 0.01
const max_rounds = 16

// Long runs are far too many if they're this many times what the shorter ones lead us to expect.
const min_surplus = 5.0

// How much likelier it has to make the trace to take them for outages, as a natural logarithm.
const min_evidence = 5.0

pub data Outages {
  is_down: List<Bool>,  // Whether each packet was sent during one.
  period: Period?,
  length: Micros?,
}

// Consecutive losses. Those that a full queue explains don't count, and it doesn't begin or end
// with one.
data Run { first: Size, last: Size, packets: Size }

// Only those within the chosen stretch are measured.
pub fn find(records: [Record], is_full: [Bool], chosen: Stretch = Stretch {}) -> Outages {
  require is_full.size == records.size
  proved require in_sending_order(records)
  claim result.is_down.size == records.size
  claim if all_arrived(chosen.of(records)) { result.period is none and result.length is none }
  claim if chosen.of(records).all(record => record.arrived is none) { result.period is none }
  claim (result.period is none) == (result.length is none)
  claim if result.period is some(period) and result.length is some(length) { length <= period }
  claim if result.period is not none { has_whole_outage(records, chosen) }
  claim every at in 0..records.size {
    if result.is_down[at] { is_in_long_silence(records, at) }
  }

  runs = loss_runs(records, is_full)
  longest_burst = without_surplus(records, runs, longest_believable_burst(records, runs))
  times = pauses.active_times(records, longest_watched_gap(records, runs, longest_burst))
  (first, end) = chosen.bounds(records)
  own = records[first..end]
  first_delivery = if own.find_where(record => record.arrived is not none) is some(at) {
    first + at
  } else {
    records.size
  }

  last_delivery = first + (own.find_last_where(record => record.arrived is not none) else 0)
  var is_down = List.filled(records.size, false)
  var from = times[first..end].first() else 0, to = times[first..end].last() else 0
  var count = 0, downtime = 0
  spec var resumed = 0  // The packet that followed the last whole outage.
  for done, run in runs {
    invariant count >= 0 and if count == 0 { downtime == 0 }
    invariant if first_delivery < records.size { from <= times[first_delivery] }

    invariant if count > 0 {
      first_delivery <= resumed <= last_delivery
        and downtime <= times[resumed] - from
        and every later in runs[done..] { resumed < later.first }
    }

    // Each run that's counted is a long silence with a delivery on either side.
    invariant if count > 0 { has_whole_outage(records, chosen) }
    invariant if first_delivery < records.size { times[last_delivery] <= to }

    if not run.is_outage(records, longest_burst) { continue }
    is_down[run.first..=run.last].fill(true)

    // One that the stretch begins or ends in has no known length, so that time is left out.
    if run.first < first_delivery {
      from = max(from, times[run.last])
    } else if run.last > last_delivery {
      to = min(to, times[run.first])
    } else {
      prove is_in_long_silence(records, run.first)
      spec resumed = run.last + 1
      count += 1
      downtime += midpoint(times, run.last + 1) - midpoint(times, run.first)
    }
  }

  if count == 0 { return Outages { is_down, period: none, length: none } }
  Outages { is_down, period: (to - from) / count, length: downtime / count }
}

// Whether these packets were all lost, and are at least 5, sent over at least 200 ms.
spec fn is_long_silence(records: [Record], first: Int, last: Int) -> Bool {
  0 <= first
    and first + 4 <= last < records.size
    and records[last].sent - records[first].sent >= 200_000
    and every at in first..=last { records[at].arrived is none }
}

pub spec fn is_in_long_silence(records: [Record], at: Int) -> Bool {
  any first in 0..=at {
    any last in at..records.size { is_long_silence(records, first, last) }
  }
}

// Whether a long silence came after one delivery, and before another, both in the stretch.
pub spec fn has_whole_outage(records: [Record], chosen: Stretch) -> Bool {
  (first, end) = chosen.bounds(records)
  any at in 0..records.size {
    is_in_long_silence(records, at)
      and (any earlier in first..at { records[earlier].arrived is not none })
      and (any later in at..end { records[later].arrived is not none })
  }
}

// Returns the time halfway between a packet and the one before it.
fn midpoint(times: [Int], at: Int) -> Int { (times[at - 1] + times[at]) / 2 }

// A gap between packets is a pause if even the longest outage could have come and gone in it.
fn longest_watched_gap(records: [Record], runs: [Run], longest_burst: F64) -> Int {
  var longest = shortest_pause
  for run in runs {
    if not run.is_outage(records, longest_burst) { continue }

    // Its widest gap is left out, since that may be a pause itself.
    var widest = 0
    for at in run.first..run.last {
      widest = max(widest, records[at + 1].sent - records[at].sent)
    }

    longest = max(longest, run.duration(records) - widest)
  }

  longest
}

fn loss_runs(records: [Record], is_full: [Bool]) -> List<Run> {
  require is_full.size == records.size
  claim if all_arrived(records) { result.is_empty() }
  claim every run in result { run.is_within(records, records.size) }
  claim are_apart(result)

  var runs = List<Run>(), open: Run? = none
  for at, record in records {
    invariant if open is some(current) {
      current.is_within(records, at)
        and every run in runs { run.last + 1 < current.first }
        and every other in current.first..at { records[other].arrived is none }
    }

    if record.arrived is not none {
      if open.take() is some(run) { runs.push(run) }
    } else if not is_full[at] {
      open = Run { first: open?.first else at, last: at, packets: (open?.packets else 0) + 1 }
    }
  }

  if open is some(run) { runs.push(run) }
  runs
}

// Whether it's a run of these records' losses, and ends before `end`.
spec fn Run.is_within(self, records: [Record], end: Int) -> Bool {
  @first <= @last < end <= records.size
    and @packets <= @last + 1 - @first
    and every at in @first..=@last { records[at].arrived is none }
}

spec fn are_apart(runs: [Run]) -> Bool {
  every later in 0..runs.size {
    every earlier in 0..later { runs[earlier].last + 1 < runs[later].first }
  }
}

fn Run.duration(self, records: [Record]) -> Int { records[@last].sent - records[@first].sent }

fn Run.is_outage(self, records: [Record], longest_burst: F64) -> Bool {
  @duration(records) >= min_duration and @packets >= min_packets and F64(@packets) > longest_burst
}

// In the two-state model, each further packet makes a burst rarer by the same factor. We estimate
// that from the short runs, and then again with the long ones that it makes believable.
fn longest_believable_burst(records: [Record], runs: [Run]) -> F64 {
  var longest = 0.0
  for _ in 0..max_rounds {
    var bursts = Bursts {}, outages = 0
    for run in runs {
      if run.is_outage(records, longest) { outages += 1 } else { bursts.add(run.packets) }
    }

    mistakes = max(mistakes_per_outage * F64(outages), mistakes_per_trace)
    next = 1.0 + (mistakes / F64(bursts.count)).ln() / bursts.chance_of_going_on().ln()
    if next <= longest { break }
    longest = next
  }

  longest
}

// Many short outages can make each other believable as bursts. So we also try each lower limit that
// has far too many runs above it, and return the likeliest, if it's much likelier than
// `believable`.
fn without_surplus(records: [Record], runs: [Run], believable: F64) -> F64 {
  var bursts = Bursts {}, lengths = List<Int>()
  for run in runs {
    if not run.is_outage(records, 0.0) {
      bursts.add(run.packets)
    } else if not run.is_outage(records, 2.0 * believable) {
      lengths.push(run.packets)  // Much longer outages say nothing about the short ones.
    }
  }

  lengths.sort_by_int(length => length)
  doubtful = lengths.count(length => F64(length) <= believable)
  var longest = believable, best = -F64.infinity()
  for at, length in lengths[..doubtful] {
    if (at == 0 or length > lengths[at - 1])
        and F64(lengths.size - at) >= min_surplus * bursts.expected_to_reach(length) {
      score = bursts.log_likelihood_beside(lengths[at..])
      if score > best { (longest, best) = (F64(length - 1), score) }
    }

    bursts.add(length)
  }

  if best >= bursts.log_likelihood_beside(lengths[doubtful..]) + min_evidence {
    longest
  } else {
    believable
  }
}

// Starting with one burst of two packets gives a trace that has none an answer too.
data Bursts { count: Int = 1, packets: Int = 2 }

fn Bursts.add(edit self, packets: Int) {
  @count += 1
  @packets += packets
}

fn Bursts.chance_of_going_on(self) -> F64 { 1.0 - F64(@count) / F64(@packets) }

fn Bursts.expected_to_reach(self, length: Int) -> F64 {
  F64(@count) * @chance_of_going_on().pow(F64(length - 1))
}

// The outages' lengths are sorted, and are taken to be spread evenly. If they're few, their real
// range is wider than the one that they show.
fn Bursts.log_likelihood_beside(self, outages: [Int]) -> F64 {
  alone = likelihood.of_counts(@count, @packets - @count)
  shortest = outages.first() else return alone
  found = F64(outages.size)
  range = F64(outages[outages.size - 1] - shortest + 1) + 2.0 * F64(shortest) / found
  alone + likelihood.of_counts(@count, outages.size) - found * range.ln()
}
