// A queue that overflows shows as a *wall*: a level above which losses are much more common than
// below it.
import ./levels { highest_delivered }
import ./tally { Split, Tally, best_split }
import ./trace { Record, all_arrived }

const bins = 256  // Levels up to the highest delivered one are counted in this many bins.

// How much likelier a wall has to make the trace, as a natural logarithm.
const min_evidence = 12.0
const min_suspicion = 8.0  // For a wall that only keeps losses out of the random ones.

const many_overflows = 10

// Replayed levels are free of jitter, so any loss above the highest delivery suggests a wall. Seen
// ones include other people's traffic and don't need the rate, but the queue may have risen since
// the last delivery, by a share of its depth that we call their staleness. Held ones are seen in
// overtaken packets too, and only confirm a seen wall. Guessed levels are for a queue that's too
// shallow to show in the delays, and go only by how densely packets were sent. Topmost ones are
// replayed too, but can show a wall only above the highest delivery.
pub table Source | needed: F64    | needed_at_top: F64 | staleness: F64 {
  replayed       | min_evidence   | 0.0                | 0.0
  seen           | min_evidence   | min_evidence       | 0.1
  held           | min_suspicion  | min_suspicion      | 0.1
  guessed        | min_suspicion  | min_suspicion      | 0.5
  topmost        | F64.infinity() | 0.0                | 0.0
}

pub data Wall {
  level: F64,
  evidence: F64,
  is_certain: Bool,
  safe_level: F64,  // Noise can't have moved a level above the wall to below this.
}

// Each packet's level by one source, and the wall that they show.
pub data Reading { levels: List<F64> = [], wall: Wall? = none, shows_depth: Bool = true }

pub fn Reading.new(
  records: [Record],
  take levels: List<F64>,
  blur: F64,
  source: Source,
) -> Reading {
  require levels.size == records.size
  claim if all_arrived(records) { result.wall is none }

  wall = find(records, levels, blur, source)
  Reading { levels, wall }
}

pub fn Reading.is_better_than(self, other: Reading) -> Bool {
  (@wall?.evidence else 0.0) > (other.wall?.evidence else 0.0)
}

pub fn Reading.is_full(self, at: Size) -> Bool {
  @wall is some(wall) and @levels[at] > wall.safe_level
}

pub fn find(records: [Record], levels: [F64], blur: F64, source: Source) -> Wall? {
  require levels.size == records.size
  claim if all_arrived(records) { result is none }

  top = highest_delivered(records, levels)
  if top == 0.0 { return none }

  // The extra bin is for levels above the top.
  var tallies = [Tally {}; bins + 1], least_above_top = F64.infinity()
  for at, record in records {
    invariant if all_arrived(records) {
      every tally in tallies { tally.loss_runs == 0 }
    }

    level = levels[at]
    bin = if level > top { bins } else { (level / top * F64(bins)).to_int_clamped(0, bins - 1) }
    if level > top { least_above_top = min(least_above_top, level) }
    if at == 0 or records[at - 1].arrived is none { continue }
    tallies[bin].count(record)
  }

  Split { bin: wall_bin, evidence } =
    try best_split(tallies, bin => if bin == bins { source.needed_at_top } else { source.needed })
  bin_width = top / F64(bins)
  edge = F64(wall_bin) * bin_width

  // If the levels are noisy, losses begin to rise some way below the wall.
  var foot = wall_bin
  while best_split(tallies[..foot], _ => source.needed) is some(lower) { foot = lower.bin }

  // Noise that let deliveries get above the wall may have put its losses as far below.
  noise = min(blur + (top - edge) + source.staleness * edge, edge / 2.0)

  // If a queue grows until something else is lost, then one loss is bound to be at its top. A tiny
  // queue that's flooded gives little to compare with, but loses packet after packet above its top.
  overflows = tallies[wall_bin..].sum(tally => tally.loss_runs)
  is_certain =
    (evidence >= min_evidence and overflows > 1) or tallies[bins].loss_runs >= many_overflows
  Wall {
    level: if wall_bin == bins { (top + least_above_top) / 2.0 } else { edge },
    evidence,
    is_certain,
    safe_level: F64(foot - 1) * bin_width - noise,
  }
}
