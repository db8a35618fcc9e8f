// Estimates a link's rate, delay and jitter.
import ./arrivals { Arrivals, Edges }
import ./backlog { Backlog }
import ./downstream
import ./drift { Baseline, Drift, Point, Trend }
import ./jitter
import ./profile { Rate }
import ./rate_search { best_rate, filling_rate, flooded_rate }
import ./reordering
import ./spacing
import ./timing { Passage, Timing }
import ./trace { Micros, Record, count_arrived, count_lost }
import ./units { micros_per_byte, rounded }
import ./witnesses

// Returns none if no packet arrived.
pub fn estimate(arrivals: Arrivals) -> Timing? {
  claim (result is none) == arrivals.records.all(record => record.arrived is none)
  claim if result is some(timing) { timing.has_enough_arrivals(arrivals.records) }

  as_logged = estimate_from(arrivals, try Baseline.under(arrivals.records, Drift {}))

  // Only packets that didn't queue can show drift.
  if arrivals.edges.first_wait > 0 { return as_logged }
  without_drift(arrivals, as_logged) else as_logged
}

// Returns none unless the residuals show a drift. One can hide the rate or bend it, so the first
// trend is only a guess, and we judge the one that shows once the rate has been found again.
fn without_drift(arrivals: Arrivals, as_logged: Timing) -> Timing? {
  claim if result is some(timing) { timing.has_enough_arrivals(arrivals.records) }

  records = arrivals.records
  guess = try trend_of(arrivals, as_logged)
  if not guess.is_plausible() { return none }

  trend = try trend_of(arrivals, estimate_from(arrivals, try Baseline.under(records, guess.drift)))
  if not trend.is_steady() { return none }

  timing = estimate_from(arrivals, try Baseline.under(records, trend.drift))

  // The trace's own queueing may explain the slope as well. The search can miss the one rate at
  // which the queue would grow just so, so that's tried too, if the delays show a bottleneck.
  var otherwise = mean_excess(records, as_logged)
  if timing.rate is not none and filling_rate(records, trend.drift.slope) is some(rate) {
    filling = timing_at(arrivals, try Baseline.under(records, Drift {}), rate)
    otherwise = min(otherwise, mean_excess(records, filling))
  }

  if trend.is_borne_out_by(otherwise - mean_excess(records, timing)) { timing } else { none }
}

// It goes by the packets that didn't wait, since an error in the rate hardly moves their residuals.
fn trend_of(arrivals: Arrivals, timing: Timing) -> Trend? {
  var points = List<Point>()
  for at, record in arrivals.records {
    if record.arrived is none or arrivals.is_frozen(at) or not timing.found_idle(at, record) {
      continue
    }

    excess = timing.passages[at].excess
    points.push(Point { time: record.sent, height: excess + F64(timing.drift.at(record.sent)) })
  }

  Trend.of(points, start: (try arrivals.records.first()).sent)
}

fn mean_excess(records: [Record], timing: Timing) -> F64 {
  timing.passages.sum(passage => passage.excess)
    / F64(records.count(record => record.arrived is not none))
}

fn estimate_from(arrivals: Arrivals, baseline: Baseline) -> Timing {
  claim result.has_enough_arrivals(arrivals.records)

  var replayed = timing_at(arrivals, baseline, best_rate(arrivals, baseline))
  var shows_rate = replayed.rate is not none and witnesses.show_rate(arrivals, replayed)
  if not shows_rate and flooded_timing(arrivals, baseline) is some(flooded) {
    (replayed, shows_rate) = (flooded, true)
  }

  // A replay whose rate is too faint to state may still explain the delays as well as the gaps do.
  hold = reordering.usual_hold(arrivals.records, replayed.passages, arrivals.lateness)
  if spacing.estimate(arrivals, hold) is some(spaced)
      and has_lost_track(arrivals, replayed, spaced.jitter) {
    floor = least_idle_residual(arrivals.records, baseline, spaced.rate)
    timing = Timing {
      ..timing_at(arrivals, baseline, spaced.rate, floor),
      jitter: spaced.jitter,
      goes_by_gaps: true,
    }

    // The gaps only suggest a rate. The delays have to show it too.
    if delays_vary_beyond_rounding(arrivals, baseline) and witnesses.show_rate(arrivals, timing) {
      return timing
    }
  }

  if shows_rate { replayed } else { timing_at(arrivals, baseline, none) }
}

// Returns a better timing, if this one lost track of packets that were lost behind the bottleneck.
pub fn with_losses_behind(arrivals: Arrivals, timing: Timing) -> Timing? {
  claim if result is some(better) { better.has_enough_arrivals(arrivals.records) }

  if timing.goes_by_gaps or count_lost(arrivals.records) == 0 or not timing.wanders(arrivals) {
    return none
  }

  baseline = try Baseline.under(arrivals.records, timing.drift)
  better = try downstream.timing_of(arrivals, baseline)
  if not has_lost_track(arrivals, timing, try better.jitter)
      or not witnesses.show_rate(arrivals, better) {
    return none
  }

  Timing { ..better, halts: timing.halts, frozen: timing.frozen }
}

// Any replay builds a queue at a rate this low, so it has to explain the delays better than none.
fn flooded_timing(arrivals: Arrivals, baseline: Baseline) -> Timing? {
  timing = timing_at(arrivals, baseline, try flooded_rate(arrivals, baseline))
  if not witnesses.show_rate(arrivals, timing) { return none }

  without_rate = timing_at(arrivals, baseline, none)
  if (try timing.jitter) < (try without_rate.jitter) { timing } else { none }
}

// A replay that has lost track of the queue leaves far more jitter than the real noise.
fn has_lost_track(arrivals: Arrivals, timing: Timing, noise: Micros) -> Bool {
  F64(timing.jitter else return true) > 2.0 * F64(noise) + timing.rounding(arrivals)
}

fn delays_vary_beyond_rounding(arrivals: Arrivals, baseline: Baseline) -> Bool {
  rounding = 2 * arrivals.clock_tick()
  arrivals.records.any(record => baseline.height_of(record) is some(delay) and delay > rounding)
}

// Returns what the least residual would be if no packet had waited for another.
fn least_idle_residual(records: [Record], baseline: Baseline, rate: Rate) -> F64 {
  var least = F64.infinity()
  for record in records {
    delay = baseline.height_of(record) else continue
    least = min(least, F64(delay) - F64(record.size) * micros_per_byte(rate))
  }

  least
}

// Replays the deliveries, with residuals measured from the baseline. If their floor is known, no
// packet is taken to have queued for longer than that allows, which keeps a rate's error from
// adding up. Any stalls have already been cut out of the records' times.
fn timing_at(
  arrivals: Arrivals,
  baseline: Baseline,
  rate: Rate?,
  known_floor: F64? = none,
) -> Timing {
  claim result.rate == rate
  claim if result.jitter is not none { count_arrived(arrivals.records) >= 2 }

  per_byte = micros_per_byte(rate)
  first_wait = if rate is none { 0 } else { arrivals.edges.first_wait }
  var passages = List<Passage>(), least = F64.infinity()
  var backlog = Backlog { now: arrivals.records[0].sent, wait: F64(first_wait) }
  for at, record in arrivals.records {
    backlog.drain_to(record.sent)
    service = F64(record.size) * per_byte
    if baseline.height_of(record) is some(height) {
      delay = F64(height)
      if known_floor is some(floor) {
        backlog.add_within(service, delay - floor)
      } else {
        backlog.add(service)
      }

      if not arrivals.is_frozen(at) { least = min(least, delay - backlog.wait) }
      passages.push(Passage { queued: backlog.wait, excess: delay - backlog.wait })
    } else {
      passages.push(Passage { queued: backlog.wait + service, excess: 0.0 })
    }
  }

  for at, record in arrivals.records {
    if record.arrived is none { continue }
    passages[at].excess = if arrivals.is_frozen(at) { 0.0 } else { passages[at].excess - least }
  }

  Timing {
    rate,
    floor: baseline.least_delay + rounded(least),
    drift: baseline.drift,
    jitter: jitter.estimate(arrivals, passages),
    passages,
    edges: Edges { first_wait },
  }
}
