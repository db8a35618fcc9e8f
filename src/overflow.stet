// Finds the losses that a full queue explains, and the queue's depth.
//
// A packet's *level* is how long it spent at the bottleneck, or would have. A queue that overflows
// shows as a *wall*: a level above which losses are much more common than below it.
import ./bottleneck { Timing }
import ./trace { Micros, Record }

const bins = 256  // Levels up to the highest delivered one are counted in this many bins.

// How much likelier a wall has to make the trace, as a natural logarithm. One above every delivered
// packet needs less, since it wasn't picked from among hundreds.
const min_evidence = 12.0
const min_evidence_at_top = 4.0

// After a loss, what the last delivered packet showed of the queue is trusted for this much longer.
const sighting_lifetime = 100_000.0

pub data Overflow {
  depth: F64?,          // In microseconds.
  is_full: List<Bool>,  // Whether each packet met a queue that was full, as far as we can tell.
}

data Wall {
  level: F64,
  evidence: F64,
  safe_level: F64,  // Noise can't have moved a level above the wall to below this.
}

pub fn find(records: [Record], timing: Timing, lateness: [Micros]) -> Overflow {
  require timing.passages.size == records.size, lateness.size == records.size
  claim result.is_full.size == records.size

  // The replayed levels are free of jitter, but the seen ones include other people's traffic, and
  // don't need the rate. We go by whichever explain the losses better.
  jitter = F64(timing.jitter else 0)
  replayed = timing.passages.map(passage => passage.queued)
  seen = seen_levels(records, timing, lateness)
  replayed_wall = find_wall(records, replayed, jitter, min_evidence_at_top)
  seen_wall = find_wall(records, seen, jitter, min_evidence)
  is_seen_better = (seen_wall?.evidence else 0.0) > (replayed_wall?.evidence else 0.0)
  (wall, levels) = if is_seen_better {
    (seen_wall, seen[..])
  } else {
    (replayed_wall, replayed[..])
  }

  // Even without a wall, a full queue explains a loss that needed more room than any delivery had.
  top = highest_delivered(records, replayed)
  safe_level = wall?.safe_level else F64.infinity()
  is_full = List.filled_by(records.size, at => replayed[at] > top or levels[at] > safe_level)
  Overflow { depth: wall?.level, is_full }
}

// Adds to each replayed level the extra delay of the last packet that arrived in order.
fn seen_levels(records: [Record], timing: Timing, lateness: [Micros]) -> List<F64> {
  require timing.passages.size == records.size, lateness.size == records.size
  claim result.size == records.size

  var levels = List<F64>(), excess = 0.0, lost_since: Micros? = none
  for at, record in records {
    if lost_since is some(time) and F64(record.sent - time) > excess + sighting_lifetime {
      excess = 0.0
    }

    levels.push(timing.passages[at].queued + excess)

    if record.arrived is none {
      lost_since = lost_since else record.sent
    } else if lateness[at] == 0 {
      (excess, lost_since) = (timing.passages[at].excess, none)
    }
  }

  levels
}

fn highest_delivered(records: [Record], levels: [F64]) -> F64 {
  require levels.size == records.size

  var top = 0.0
  for at, record in records {
    if record.arrived is not none and levels[at] > top { top = levels[at] }
  }

  top
}

// A run of losses counts once, so that one random burst can't pass for a wall.
data Tally { deliveries: Int = 0, loss_runs: Int = 0 }

fn Tally.plus(self, other: Tally) -> Tally {
  Tally { deliveries: @deliveries + other.deliveries, loss_runs: @loss_runs + other.loss_runs }
}

fn Tally.minus(self, other: Tally) -> Tally {
  Tally { deliveries: @deliveries - other.deliveries, loss_runs: @loss_runs - other.loss_runs }
}

fn Tally.is_lossier_than(self, other: Tally) -> Bool {
  F64(@loss_runs) * F64(other.deliveries) > F64(other.loss_runs) * F64(@deliveries)
}

// Of these counts, under the one chance of loss that suits them best.
fn Tally.log_likelihood(self) -> F64 {
  n_log_n(@deliveries) + n_log_n(@loss_runs) - n_log_n(@deliveries + @loss_runs)
}

fn n_log_n(n: Int) -> F64 {
  if n == 0 { 0.0 } else { F64(n) * F64(n).ln() }
}

fn find_wall(records: [Record], levels: [F64], jitter: F64, needed_at_top: F64) -> Wall? {
  require levels.size == records.size

  top = highest_delivered(records, levels)
  if top == 0.0 { return none }

  // The extra bin is for levels above the top.
  var tallies = [Tally {}; bins + 1], whole = Tally {}, least_above_top = F64.infinity()
  for at, record in records {
    level = levels[at]
    bin = if level > top { bins } else { (level / top * F64(bins)).to_int_clamped(0, bins - 1) }
    if level > top { least_above_top = min(least_above_top, level) }
    if record.arrived is not none {
      tallies[bin].deliveries += 1
    } else if at > 0 and records[at - 1].arrived is not none {
      tallies[bin].loss_runs += 1
    }
  }

  for tally in tallies { whole = whole.plus(tally) }

  var best: Wall? = none, below = Tally {}
  for bin in 1..=bins {
    below = below.plus(tallies[bin - 1])
    above = whole.minus(below)
    evidence = below.log_likelihood() + above.log_likelihood() - whole.log_likelihood()
    needed = if bin == bins { needed_at_top } else { min_evidence }
    if not above.is_lossier_than(below) or evidence < needed { continue }
    if best is some(wall) and wall.evidence >= evidence { continue }

    edge = top * F64(bin) / F64(bins)
    level = if bin == bins { (top + least_above_top) / 2.0 } else { edge }
    best = Wall { level, evidence, safe_level: edge - top / F64(bins) - min(jitter, edge / 2.0) }
  }

  best
}
