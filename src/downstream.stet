// Replays a busy link that loses some packets behind its bottleneck.
//
// Those took their time there, so a replay of just the deliveries falls further behind with each
// one, until the link is next idle. A trace doesn't say which they were. So here each run of losses
// takes as much of its time as the later arrivals leave for it.
import ./arrivals { Arrivals }
import ./backlog { Backlog }
import ./drift { Baseline }
import ./jitter
import ./profile { Rate }
import ./quantile { Ranking }
import ./spacing
import ./timing { Passage, Timing }
import ./trace { Record, count_lost }
import ./units { micros_per_byte, rounded }

// The gaps give only a rough rate, so these multiples are tried until one leaves only noise.
const factors = [1.0003, 1.001, 0.997, 1.003, 0.99, 1.01, 0.98, 1.03]
const usual_excess = 0.6  // Even jitter adds half of its width, on average.
const min_gain = 1.25     // A higher rate always suits noise a little better.

// A rate that's a little too high is made up for by letting lost packets take this much longer.
const slack = 1.5

// The replay may leave this many times the jitter that the gaps show, and a thousandth of the wait.
const max_noise = 4
const max_unexplained = 5  // This many deliveries in a row may be later still, as held ones are.

// The queue has to hold this many times that jitter, or it may be someone else's traffic.
const min_depth = 8

// Returns none unless such a replay explains the delays.
pub fn timing_of(arrivals: Arrivals, baseline: Baseline) -> Timing? {
  claim if result is some(timing) { timing.has_enough_arrivals(arrivals.records) }

  // A packet that's delayed by a good part of the longest wait is taken to have queued.
  records = arrivals.records
  longest = try Ranking.new(records.filter_map(record => baseline.height_of(record))).at(99)
  is_left_out = records.map(record => (baseline.height_of(record) else 0) <= longest / 4)
  pace = try spacing.pace(arrivals, is_left_out)

  var best = Replay.at(pace.rate, arrivals, baseline)
  noise = usual_excess * F64(pace.jitter + 1) * F64(records.size - count_lost(records))
  for factor in factors {
    if best.total_excess() <= noise { break }
    other = Replay.at(try Rate.of(rounded(factor * F64(pace.rate))), arrivals, baseline)
    if min_gain * other.total_excess() < best.total_excess() { best = other }
  }

  spread = try jitter.estimate(arrivals, best.passages)
  limit = max_noise * (pace.jitter + 1) + longest / 1000
  if spread > min(limit, longest / min_depth)
      or best.stays_above(F64(limit + longest / min_depth), records) {
    return none
  }

  Timing {
    rate: best.rate,
    floor: baseline.least_delay + rounded(best.floor),
    drift: baseline.drift,
    jitter: spread,
    passages: best.passages,
  }
}

data Replay { rate: Rate, floor: F64, passages: List<Passage> }

// Losses take room only as far as the next delivery's arrival allows, so they have a backlog of
// their own until then.
fn Replay.at(rate: Rate, arrivals: Arrivals, baseline: Baseline) -> Replay {
  per_byte = micros_per_byte(rate)
  floor = least_residual(arrivals, baseline, per_byte)
  limits = longest_stays(arrivals, baseline, per_byte, floor)
  var passages = List<Passage>(), backlog = Backlog {}, with_losses = Backlog {}
  for at, record in arrivals.records {
    backlog.drain_to(record.sent)
    with_losses.drain_to(record.sent)
    service = F64(record.size) * per_byte
    if baseline.height_of(record) is some(height) {
      with_losses.add_within(service, limits[at])
      backlog.wait = with_losses.wait
      passages.push(Passage {
        queued: backlog.wait,
        excess: if arrivals.is_frozen(at) { 0.0 } else { F64(height) - floor - backlog.wait },
      })
    } else {
      with_losses.add(slack * service)
      passages.push(Passage { queued: backlog.wait + service, excess: 0.0 })
    }
  }

  Replay { rate, floor, passages }
}

fn Replay.total_excess(self) -> F64 { @passages.sum(passage => passage.excess) }

// Lost packets can keep any queue full, even one that filled at another rate or with someone else's
// traffic. So the replay has to explain every part of the trace, including the filling.
fn Replay.stays_above(self, limit: F64, records: [Record]) -> Bool {
  var in_a_row = 0
  for at, passage in @passages {
    if records[at].arrived is none { continue }
    in_a_row = if passage.excess > limit { in_a_row + 1 } else { 0 }
    if in_a_row > max_unexplained { return true }
  }

  false
}

// That's if no lost packet took any room. bottleneck.timing_at finds it too, but this keeps no
// passages and needs no jitter, which is much faster.
fn least_residual(arrivals: Arrivals, baseline: Baseline, per_byte: F64) -> F64 {
  var least = F64.infinity(), backlog = Backlog {}
  for at, record in arrivals.records {
    height = baseline.height_of(record) else continue
    backlog.drain_to(record.sent)
    backlog.add(F64(record.size) * per_byte)
    if not arrivals.is_frozen(at) { least = min(least, F64(height) - backlog.wait) }
  }

  least
}

// How long each delivered packet can have been at the bottleneck, for it and those behind it to
// arrive when they did.
fn longest_stays(arrivals: Arrivals, baseline: Baseline, per_byte: F64, floor: F64) -> List<F64> {
  var stays = List.filled(arrivals.records.size, 0.0), next_sent = 0, next_wait = F64.infinity()
  for at, record in reverse arrivals.records {
    height = baseline.height_of(record) else continue
    stays[at] = next_wait + F64(next_sent - record.sent)
    if not arrivals.is_frozen(at) { stays[at] = min(stays[at], F64(height) - floor) }
    (next_sent, next_wait) = (record.sent, stays[at] - F64(record.size) * per_byte)
  }

  stays
}
