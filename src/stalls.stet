// Measures a trace's stalls, and keeps their delay out of the rest of the fit.
import ./arrivals { Arrivals, Edges }
import ./bottleneck
import ./drift { Drift }
import ./halt_search { Search }
import ./halts { Halt, Stopwatch, frozen_by }
import ./link { microbits_per_byte }
import ./pauses { shortest_pause }
import ./profile { Period, Rate }
import ./stretch { Stretch }
import ./tail
import ./timing { Timing }
import ./trace { Micros, Record, count_lost }

const max_rounds = 4

// Frequent stalls can pass for jitter, so the first round allows for no more of it than this.
const first_noise = 2000

const min_flood_share = 5  // Runs of losses for each 100 deliveries.

pub data Stalls {
  count: Size = 0,  // Of the whole ones.
  longest: Micros = 0,
  period: Period? = none,
  length: Micros? = none,
}

// Measures those that begin and end within the chosen stretch.
pub fn measure(records: [Record], found: [Halt], chosen: Stretch) -> Stalls {
  claim (result.period is none) == (result.length is none)
  claim if result.period is some(period) and result.length is some(length) { length < period }
  claim if result.count == 0 { result.period is none }
  claim if chosen.of(records).all(record => record.arrived is none) { result.count == 0 }

  (first, end) = chosen.bounds(records)
  own = records[first..end]
  first_delivery =
    first + (own.find_where(record => record.arrived is not none) else return Stalls {})
  lengths = found
    .filter(
      halt => halt.is_measured
        and first_delivery < halt.first < end
        and halt.start + halt.length <= records[end - 1].sent
    )
    .map(halt => halt.length)
  longest = lengths.max() else return Stalls {}

  // A gap between packets is a pause if even the longest stall could have come and gone in it.
  watched = pauses.active_times(own, max(shortest_pause, longest)).last() else never
  (period, length) = (watched / lengths.size, lengths.sum() / lengths.size)
  stalls = Stalls { count: lengths.size, longest }
  if length < period { Stalls { ..stalls, period, length } } else { stalls }
}

// Returns none if no packet arrived.
pub fn timing_of(records: [Record], lateness: [Micros], edges: Edges = Edges {}) -> Timing? {
  require lateness.size == records.size
  claim (result is none) == records.all(record => record.arrived is none)
  claim if result is some(timing) { timing.has_enough_arrivals(records) }

  if edges.tail_start is some(end) and 0 < end < records.size {
    before_tail = Arrivals { records: records[..end], lateness: lateness[..end], edges }
    if timing_of_all(before_tail) is some(head) {
      return Timing {
        ..head,
        passages: tail.replay(records, head),
        frozen: frozen_by(head.halts, records.size, head.uses_delayed),
        edges: Edges { ..head.edges, tail_start: end },
      }
    }
  }

  timing_of_all(Arrivals { records, lateness, edges })
}

fn timing_of_all(arrivals: Arrivals) -> Timing? {
  claim (result is none) == arrivals.records.all(record => record.arrived is none)
  claim if result is some(timing) { timing.has_enough_arrivals(arrivals.records) }

  timing = try settled_timing(arrivals)

  // Losses behind the bottleneck could explain away any stall there that's missed or mistimed.
  if timing.halts.any(halt => halt.is_at_bottleneck) { return timing }
  bottleneck.with_losses_behind(timing.mark_frozen(arrivals), timing) else timing
}

// Stalls are found by a timing, and spoil it until they're found. So we go back and forth until it
// settles.
fn settled_timing(arrivals: Arrivals) -> Timing? {
  claim (result is none) == arrivals.records.all(record => record.arrived is none)
  claim if result is some(timing) { timing.has_enough_arrivals(arrivals.records) }

  timing = try bottleneck.estimate(arrivals)
  plain = Attempt { noise: halt_search.noise_in(arrivals, timing), timing, misfit: 0.0 }

  var noise = min(plain.noise, first_noise), rate = plain.timing.rate
  var best = refine(arrivals, plain, noise) else return plain.timing
  for _ in 1..max_rounds {
    if is_within(best.noise, noise, one_in: 10)
        and is_within(best.timing.rate else 0, rate else 0, one_in: 1000) {
      break
    }

    (noise, rate) = (best.noise, best.timing.rate)
    best = refine(arrivals, best, noise) else return plain.timing
  }

  best.timing
}

fn is_within(a: Int, b: Int, one_in: Int) -> Bool { (a - b).abs() <= b / one_in }

// Finds the stalls by a rough timing, and returns a better one, or none if there are no stalls.
fn refine(arrivals: Arrivals, rough: Attempt, noise: Int) -> Attempt? {
  claim if result is some(attempt) { attempt.timing.has_enough_arrivals(arrivals.records) }

  search: Search = if noise < rough.noise { :suspects } else { :stalls }
  found = halt_search.find(arrivals, rough.timing, rough.timing.rate, noise, search)
  calm = Attempt.of(arrivals, found, uses_delayed: false)
  rate = if calm is some(attempt) { attempt.timing.rate } else { rough.timing.rate }

  // The rate may show only in how the packets caught up, or be hidden or slowed by the stalls.
  pace = busy_rate(arrivals, found, noise)
  if rate is none and pace is none { return calm }
  paced = if rate is none or (pace else 0) * 10 > (rough.timing.rate else 0) * 11 {
    halt_search.find(arrivals, rough.timing, pace, noise, search)
  } else {
    found
  }

  // An error in a stall's length bends the rate, so the packets that it delayed are used only if
  // the others leave much more unexplained.
  if paced.any(halt => halt.is_at_bottleneck)
      and Attempt.of(arrivals, paced, uses_delayed: true) is some(all)
      and all.timing.rate is not none
      and if rate is none {
        all.keeps_track(calm?.noise else rough.noise)
      } else {
        all.is_far_better_than(calm)
      } {
    return all
  }

  calm
}

// Returns the rate at which packets arrived while the link must have been busy. That's as they
// caught up, or throughout if it's so flooded that losses keep coming between the deliveries.
fn busy_rate(arrivals: Arrivals, found: [Halt], jitter: Int) -> Rate? {
  Arrivals { records, lateness, .. } = arrivals
  var loss_runs = 0
  for at in 1..records.size {
    if records[at].arrived is none and records[at - 1].arrived is not none { loss_runs += 1 }
  }

  is_flooded = loss_runs > min_flood_share * (records.size - count_lost(records)) / 100
  spans: List<(Int, Int, Int)> = if is_flooded {
    [(0, records.size - 1, Int.max_value())]
  } else {
    found.map(halt => (halt.first, halt.last, halt.end))
  }

  var bytes = 0, time = 0
  for (first, last, end) in spans {
    var previous: Int? = none, since = 0
    for at in first..=last {
      if records[at].sent >= end { break }
      arrived = records[at].arrived else continue
      since += records[at].size
      if lateness[at] > 0 { continue }
      if previous is some(earlier) and arrived - earlier < Search.stalls.shortest {
        bytes += since
        time += arrived - earlier
      }

      (previous, since) = (arrived, 0)
    }
  }

  // Jitter spreads out even the packets that catch up all at once.
  if time <= jitter * spans.size { return none }
  Rate.of(try bytes.mul_div(microbits_per_byte, time, :half_even))
}

// A timing that allows for some stalls.
data Attempt {
  timing: Timing,
  noise: Int,   // How far jitter spreads the delays.
  misfit: F64,  // The total delay that it leaves unexplained.
}

// `uses_delayed` is whether it goes by the packets that stalls delayed at the bottleneck, too.
// Returns none if there are no halts, or nothing else.
fn Attempt.of(arrivals: Arrivals, found: [Halt], uses_delayed: Bool) -> Attempt? {
  claim if result is some(attempt) { attempt.timing.has_enough_arrivals(arrivals.records) }

  if found.is_empty() { return none }
  Arrivals { records, lateness, .. } = arrivals
  frozen = frozen_by(found, records.size, uses_delayed)
  if not has_calm_delivery(records, frozen) { return none }

  cut = try cut_out(records, found)
  timing = try bottleneck.estimate(Arrivals { ..arrivals, records: cut, frozen })
  is_unexplainable = frozen_by(found, records.size, uses_delayed: true)
  var misfit = 0.0
  for at, record in cut {
    if lateness[at] > 0 or is_unexplainable[at] { continue }
    delay = timing.drift.delay_of(record) else continue
    misfit += (F64(delay - timing.floor) - timing.passages[at].queued).abs()
  }

  drift = Drift { ..timing.drift, start: (try records.first()).sent }
  noise = halt_search.noise_in(Arrivals { ..arrivals, frozen }, timing)
  Attempt { timing: Timing { ..timing, drift, halts: found, frozen, uses_delayed }, noise, misfit }
}

// A made-up bottleneck that's never idle can explain a step, but the delays then wander off from
// it.
fn Attempt.keeps_track(self, noise: Int) -> Bool {
  2 * (@timing.jitter else 0) <= 3 * (min(noise, @noise) + 1)
}

fn Attempt.is_far_better_than(self, other: Attempt?) -> Bool {
  rival = other else return true
  (jitter, rival_jitter) = (@timing.jitter else 0, rival.timing.jitter else 0)
  2 * jitter < rival_jitter or (1.5 * @misfit < rival.misfit and jitter <= 3 * (rival_jitter + 1))
}

// Fills in the excess of the packets that stalls delayed at the bottleneck, so that they're no
// longer frozen. It may be negative, since the floor went by the others.
pub fn thaw(records: [Record], timing: Timing) -> Timing? {
  frozen = frozen_by(timing.halts, records.size, uses_delayed: true)
  cut = try cut_out(records, timing.halts)
  drift = Drift { ..timing.drift, start: cut[0].sent }
  var thawed = copy timing
  for at, record in cut {
    delay = drift.delay_of(record) else continue
    if not frozen[at] {
      thawed.passages[at].excess = F64(delay - timing.floor) - timing.passages[at].queued
    }
  }

  Timing { ..thawed, frozen, uses_delayed: true }
}

fn has_calm_delivery(records: [Record], is_frozen: [Bool]) -> Bool {
  for at, record in records {
    if record.arrived is not none and not is_frozen[at] { return true }
  }

  false
}

// Cuts the bottleneck's stalls out of both clocks, so that the packets that were sent in one become
// a burst. Earlier times move forward, since a receiver's clock may start at 0. Returns none if
// that would take one past the last time.
fn cut_out(records: [Record], found: [Halt]) -> List<Record>? {
  var stopwatch = Stopwatch.new(found)
  total = stopwatch.at(Int.max_value())
  stopwatch = Stopwatch.new(found)

  var cut = List<Record>(), ahead = found, waited = 0
  for at, record in records {
    if ahead.first() is some(halt) and halt.first == at {
      if halt.is_at_bottleneck { waited += halt.length }
      ahead = ahead[1..]
    }

    sent = try Micros.of(record.sent + total - stopwatch.at(record.sent))
    arrived: Micros? = if record.arrived is some(time) {
      try Micros.of(time + total - waited)
    } else {
      none
    }

    cut.push(Record { sent, size: record.size, arrived })
  }

  cut
}
