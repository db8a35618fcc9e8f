// Finds the losses that a full queue explains, and the queue's depth.
//
// A packet's *level* is how long it spent at the bottleneck, or would have. A queue that overflows
// shows as a *wall*: a level above which losses are much more common than below it.
import ./arrivals { Arrivals }
import ./backlog { Backlog }
import ./buffering
import ./crowding
import ./halt_search
import ./likelihood
import ./link { microbits_per_byte }
import ./pauses
import ./profile { QueueSize, Rate }
import ./spells { Sighting }
import ./timing { Passage, Timing }
import ./trace { Micros, Record, all_arrived, in_sending_order, largest_delivered }
import ./units { micros_per_byte }

const bins = 256  // Levels up to the highest delivered one are counted in this many bins.

// How much likelier a wall has to make the trace, as a natural logarithm.
const min_evidence = 12.0
const min_suspicion = 8.0     // For a wall that only keeps losses out of the random ones.
const min_confirmation = 3.0  // For one that a longer trace has already shown.
const min_objections = 20     // Fewer deliveries above such a wall don't speak against it.
const many_overflows = 10
const max_deepening = 1.25  // A wall can still be the end of a queue this many times as deep.

// In a bad spell, the delay is near the base beside at least this share of the runs of losses. For
// even jitter it's over half.
const min_percent_near_base = 20

// After a loss, what the last delivered packet showed of the queue is trusted for this much longer.
const sighting_lifetime = 100_000.0

// If the rate is unknown, we guess that it's this many times the sender's average. A low guess is
// the safer one, since a high one would drain in the middle of an overflow.
const guessed_speedup = 4.0

pub data Overflow {
  depth: F64?,          // In microseconds.
  is_full: List<Bool>,  // Whether each packet met a queue that was full, as far as we can tell.
  wall_level: F64,      // It's infinite if there's no wall.
}

// Replayed levels are free of jitter, so any loss above the highest delivery suggests a wall. Seen
// ones include other people's traffic and don't need the rate, but the queue may have risen since
// the last delivery, by a share of its depth that we call their staleness. Held ones are seen in
// overtaken packets too, and only confirm a seen wall. Guessed levels are for a queue that's too
// shallow to show in the delays, and go only by how densely packets were sent. Topmost ones are
// replayed too, but can show a wall only above the highest delivery. Usual jumps in the delay
// aren't levels, but a wall in them shows a bad spell.
table Source | needed: F64    | needed_at_top: F64 | staleness: F64 {
  replayed   | min_evidence   | 0.0                | 0.0
  seen       | min_evidence   | min_evidence       | 0.1
  held       | min_suspicion  | min_suspicion      | 0.1
  guessed    | min_suspicion  | min_suspicion      | 0.5
  topmost    | F64.infinity() | 0.0                | 0.0
  jumps      | 6.0            | 6.0                | 0.0
}

// Each packet's level by one source, and the wall that they show.
data Reading { levels: List<F64> = [], wall: Wall? = none, shows_depth: Bool = true }

data Wall {
  level: F64,
  evidence: F64,
  is_certain: Bool,
  safe_level: F64,  // Noise can't have moved a level above the wall to below this.
}

pub fn find(records: [Record], timing: Timing, lateness: [Micros]) -> Overflow {
  require timing.passages.size == records.size, lateness.size == records.size
  proved require in_sending_order(records)
  claim result.is_full.size == records.size
  claim if all_arrived(records) { result.depth is none }

  // A packet that needed more room than any delivered one had is always taken to have met a full
  // queue.
  claim every at in 0..records.size {
    if needed_more_than_any_delivery(records, timing, at) { result.is_full[at] }
  }

  // So is one that needed more than the depth that's stated.
  claim if result.depth is some(depth) {
    every at in 0..records.size {
      if timing.passages[at].queued > depth { result.is_full[at] }
    }
  }

  // And so is one that a stall had no room for, even if the replay doesn't show that stall.
  claim every at, is_full in buffering.find_full(records, timing, lateness) {
    if is_full { result.is_full[at] }
  }

  // No depth is stated that the deliveries rule out.
  claim if result.depth is some(depth) { holds_deliveries(records, timing, depth) }

  // We go by whichever levels explain the losses best. A guess that shows a wall counts either way,
  // since jitter can hide some of a shallow queue's overflows from the others.
  guess = guessed_reading(records, timing)
  (measured, standing) = best_measurement(records, timing, lateness)
  Reading { levels, wall, shows_depth } = if guess.is_better_than(measured) {
    guess
  } else {
    measured
  }

  replayed = replayed_levels(timing)
  top = highest_delivered(records, replayed)
  wall_level = wall?.level else F64.infinity()
  safe_level = wall?.safe_level else F64.infinity()
  in_full_stall = buffering.find_full(records, timing, lateness)
  var is_full = List<Bool>(), explains_all = true
  for at, record in records {
    had_no_room = replayed[at] > top or replayed[at] > wall_level
    is_near_wall = levels[at] > safe_level or guess.is_full(at) or standing.is_full(at)
    is_full.push(had_no_room or is_near_wall or in_full_stall[at])
    if record.arrived is none and not is_full[at] { explains_all = false }
  }

  // It takes less to suspect a full queue than to state its depth, unless nothing else loses
  // packets.
  depth: F64? = if shows_depth and wall is some(found) and (found.is_certain or explains_all) {
    believable_depth(records, timing, found.level)
  } else {
    none
  }

  if explains_all or timing.rate is none { return Overflow { depth, is_full, wall_level } }

  room = wall?.level else longest_stay(records, timing, lateness)
  queue = crowding.Queue {
    room,
    safe_level: wall?.safe_level else room,
    is_certain: wall?.is_certain else false,
  }

  Overflow { depth, is_full: crowding.add_crowded_out(records, timing, queue, is_full), wall_level }
}

// Whether the deliveries show that the queue is plainly deeper than the wall somewhere.
pub fn Overflow.is_outgrown(self, records: [Record], timing: Timing) -> Bool {
  highest_delivered(records, replayed_levels(timing))
    > max_deepening * @wall_level + level_blur(records, timing)
}

// Whether the packets that are said to have met a full queue plainly lose more than the others, or
// are too few to say otherwise.
pub fn is_borne_out(records: [Record], is_full: [Bool]) -> Bool {
  require is_full.size == records.size

  var full = Tally {}, others = Tally {}
  for at, record in records {
    if at > 0 and records[at - 1].arrived is none { continue }
    if is_full[at] { full.count(record) } else { others.count(record) }
  }

  evidence = full.log_likelihood() + others.log_likelihood() - full.plus(others).log_likelihood()
  full.deliveries < min_objections
    or (full.is_lossier_than(others) and evidence >= min_confirmation)
}

pub fn queue_size(depth: F64?, rate: Rate?) -> QueueSize? {
  QueueSize.of(try ((try depth) * F64(try rate) / F64(microbits_per_byte)).round().to_int())
}

// A wall shows where losses rise, but the deliveries may show that the queue is deeper than that.
// If it's much deeper, only the losses above all of them can give its depth.
fn believable_depth(records: [Record], timing: Timing, wall_level: F64) -> F64? {
  require timing.passages.size == records.size

  if holds_deliveries(records, timing, wall_level) { return wall_level }
  levels = replayed_levels(timing)
  var depth = highest_delivered(records, levels)
  if depth > max_deepening * wall_level {
    higher = try find_wall(records, levels, 0.0, :topmost)
    if not higher.is_certain { return none }
    depth = higher.level
  }

  if depth > wall_level and holds_deliveries(records, timing, depth) { depth } else { none }
}

// Noise can make a packet's level seem higher than it was, but can't make the packet larger.
fn holds_deliveries(records: [Record], timing: Timing, depth: F64) -> Bool {
  require timing.passages.size == records.size

  largest = largest_delivered(records)
  noise = F64(timing.jitter else 0) + F64(largest) * micros_per_byte(timing.rate)
  for at, record in records {
    if record.arrived is not none and timing.passages[at].queued > depth + noise { return false }
  }

  queue_size(depth, timing.rate) is some(bytes) and largest <= bytes
}

// The longest that a delivered packet spent at the bottleneck. Any delay that isn't jitter or a
// hold counts, since it may have waited behind packets that the replay leaves out.
fn longest_stay(records: [Record], timing: Timing, lateness: [Micros]) -> F64 {
  var longest = 0.0
  for at, passage in timing.passages {
    if records[at].arrived is none { continue }
    unexplained = if lateness[at] == 0 { passage.excess - F64(timing.jitter else 0) } else { 0.0 }
    longest = max(longest, passage.queued + max(unexplained, 0.0))
  }

  longest
}

pub spec fn needed_more_than_any_delivery(records: [Record], timing: Timing, at: Int) -> Bool {
  0 <= at < records.size
    and timing.passages.size == records.size
    and timing.passages[at].queued > 0.0
    and every other in 0..records.size {
      if records[other].arrived is not none {
        timing.passages[at].queued > timing.passages[other].queued
      }
    }
}

pub spec fn is_plainly_exceeded(records: [Record], timing: Timing, depth: F64) -> Bool {
  one_packet = F64(largest_delivered(records)) * micros_per_byte(timing.rate)
  timing.passages.size == records.size and any at, record in records {
    record.arrived is not none
      and timing.passages[at].queued > depth + (F64(timing.jitter else 0) + one_packet)
  }
}

// The second reading is for delay that stays up, and is empty unless the trace has a bad spell.
fn best_measurement(records: [Record], timing: Timing, lateness: [Micros]) -> (Reading, Reading) {
  require timing.passages.size == records.size, lateness.size == records.size
  claim if all_arrived(records) { result.0.wall is none }

  hidden = halt_search.find_hidden(Arrivals { records, lateness }, timing)
  if hidden.is_empty() { return measure(records, timing, timing.passages, lateness) }

  // Stalls are hidden just where losses are, so their waits would make a wall.
  var passages = copy timing.passages
  for halt in hidden {
    for edit passage in passages[halt.first..=halt.last] {
      passage.excess = max(passage.excess - F64(halt.length), 0.0)
    }
  }

  (calm, calm_standing) = measure(records, timing, passages, lateness)
  if not timing.halts.is_empty() { return (calm, calm_standing) }

  // If no stall was found, those waits may have been in a queue that someone else filled at once.
  (seen, standing) = measure(records, timing, timing.passages, lateness)
  shows_depth = calm.wall?.is_certain == true or not seen.is_better_than(calm)
  (Reading { ..seen, shows_depth }, standing)
}

// The seen levels are read from `shown`, in place of the timing's own passages.
fn measure(
  records: [Record],
  timing: Timing,
  shown: [Passage],
  lateness: [Micros],
) -> (Reading, Reading) {
  require timing.passages.size == records.size,
    shown.size == records.size,
    lateness.size == records.size
  claim if all_arrived(records) { result.0.wall is none }

  blur = level_blur(records, timing)
  replayed = Reading.new(records, replayed_levels(timing), blur, :replayed)
  seen = Reading.new(records, seen_levels(records, shown, lateness), blur, :seen)
  if not seen.is_better_than(replayed) { return (replayed, Reading {}) }

  // Nothing overtakes a held packet if those behind it are lost. So leaving out the overtaken ones
  // leaves just the holds that come before losses, and the wall has to show with them all in too.
  with_holds = seen_levels(records, shown, List.filled(records.size, 0))
  if find_wall(records, with_holds, blur, :held) is none { return (replayed, Reading {}) }

  // A bad spell makes a wall of its own, just above the calm jitter. So if there is one, we look
  // again without the jitter.
  sightings = spells.sightings_in(records, shown, lateness)
  if not has_bad_spell(records, sightings) { return (seen, Reading {}) }

  passages = spells.without_jitter(shown, sightings)
  steady = Reading.new(records, seen_levels(records, passages, lateness), blur, :seen)
  standing = seen.where_delay_stays_up(records, passages, sightings)
  (if steady.is_better_than(replayed) { steady } else { replayed }, standing)
}

// Whether jitter and loss rise together. A very shallow queue makes the delay jump about too, but
// it's seldom near the base just as that overflows.
fn has_bad_spell(records: [Record], sightings: [Sighting]) -> Bool {
  var tallies = [Tally {}; bins], near_base = [Tally {}; bins]
  for next in 1..sightings.size {
    (before, after) = (sightings[next - 1], sightings[next])
    if before.stays_up or after.stays_up { continue }

    // Jitter comes on any scale, so each bin is about an eighth higher than the last.
    bin = (8.0 * before.usual_jump.ln()).to_int_clamped(0, bins - 1)
    tallies[bin].count(records[before.at + 1])
    if before.is_near_base or after.is_near_base { near_base[bin].count(records[before.at + 1]) }
  }

  (rough, _) = best_split(tallies, :jumps) else return false
  100 * near_base[rough..].sum(tally => tally.loss_runs)
    >= min_percent_near_base * tallies[rough..].sum(tally => tally.loss_runs)
}

// A few overflows make no wall beside a spell's many losses. So this reading's wall still counts
// where the delay stays up above any replayed delivery, unless more is lost below the wall.
fn Reading.where_delay_stays_up(
  self,
  records: [Record],
  steady: [Passage],
  sightings: [Sighting],
) -> Reading {
  require steady.size == records.size

  top = highest_delivered(records, steady.map(passage => passage.queued))
  var standing = Reading { levels: List.filled(records.size, -F64.infinity()), wall: @wall }
  var up = Tally {}, calm = Tally {}
  for index, sighting in sightings {
    (before, after) = (sighting.at, sightings.get(index + 1)?.at else (records.size - 1))
    if before == after { break }
    excess = max(steady[before].excess, steady[after].excess)
    for at in before + 1..=after {
      if steady[at].queued + excess > top { standing.levels[at] = @levels[at] }
    }

    if standing.is_full(before + 1) { up.count(records[before + 1]) }
    if not @is_full(before + 1) { calm.count(records[before + 1]) }
  }

  // A wall can be so low that nothing is below it.
  if up.loss_runs > 0 and not calm.is_lossier_than(up) { standing } else { Reading {} }
}

// Returns an empty reading if the rate is known.
fn guessed_reading(records: [Record], timing: Timing) -> Reading {
  claim if all_arrived(records) { result.wall is none }

  if timing.rate is not none { return Reading {} }
  Reading.new(records, guessed_levels(records), 0.0, :guessed)
}

fn Reading.new(records: [Record], take levels: List<F64>, blur: F64, source: Source) -> Reading {
  require levels.size == records.size
  claim if all_arrived(records) { result.wall is none }

  wall = find_wall(records, levels, blur, source)
  Reading { levels, wall }
}

fn Reading.is_better_than(self, other: Reading) -> Bool {
  (@wall?.evidence else 0.0) > (other.wall?.evidence else 0.0)
}

fn Reading.is_full(self, at: Size) -> Bool { @wall is some(wall) and @levels[at] > wall.safe_level }

// How far a level can be from what the queue counted. Most routers free a packet's room only once
// all of it has been sent.
fn level_blur(records: [Record], timing: Timing) -> F64 {
  largest = records.max_by(record => record.size)?.size else 0
  F64(timing.jitter else 0) + F64(largest) * micros_per_byte(timing.rate)
}

fn replayed_levels(timing: Timing) -> List<F64> { timing.passages.map(passage => passage.queued) }

// Adds to each replayed level the extra delay of the last packet that arrived in order.
fn seen_levels(records: [Record], passages: [Passage], lateness: [Micros]) -> List<F64> {
  require passages.size == records.size, lateness.size == records.size
  claim result.size == records.size

  var levels = List<F64>(), excess = 0.0, lost_since: Micros? = none
  for at, record in records {
    if lost_since is some(time) and F64(record.sent - time) > excess + sighting_lifetime {
      excess = 0.0
    }

    levels.push(passages[at].queued + excess)

    if record.arrived is none {
      lost_since = lost_since else record.sent
    } else if lateness[at] == 0 {
      (excess, lost_since) = (passages[at].excess, none)
    }
  }

  levels
}

// How long each packet would have waited at the guessed rate, if none were lost. Its own size is
// left out, since radio noise also loses more of the large ones.
fn guessed_levels(records: [Record]) -> List<F64> {
  claim result.size == records.size

  span = pauses.active_span(records)
  per_byte = F64(span) / F64(records.sum(record => record.size)) / guessed_speedup
  var levels = List<F64>(), backlog = Backlog {}
  for record in records {
    backlog.drain_to(record.sent)
    levels.push(backlog.wait)
    backlog.add(F64(record.size) * per_byte)
  }

  levels
}

fn highest_delivered(records: [Record], levels: [F64]) -> F64 {
  require levels.size == records.size
  claim identical(result, 0.0) or any at in 0..records.size {
    records[at].arrived is not none and identical(result, levels[at])
  }

  var top = 0.0
  for at, record in records {
    if record.arrived is not none and levels[at] > top { top = levels[at] }
  }

  top
}

// What became of the packets that followed a delivery. So a run of losses counts once, and one
// random burst can't pass for a wall.
data Tally { deliveries: Int = 0, loss_runs: Int = 0 }

fn Tally.count(edit self, record: Record) {
  if record.arrived is none { @loss_runs += 1 } else { @deliveries += 1 }
}

fn Tally.plus(self, other: Tally) -> Tally {
  Tally { deliveries: @deliveries + other.deliveries, loss_runs: @loss_runs + other.loss_runs }
}

fn Tally.minus(self, other: Tally) -> Tally {
  Tally { deliveries: @deliveries - other.deliveries, loss_runs: @loss_runs - other.loss_runs }
}

fn Tally.is_lossier_than(self, other: Tally) -> Bool {
  F64(@loss_runs) * F64(other.deliveries) > F64(other.loss_runs) * F64(@deliveries)
}

fn Tally.log_likelihood(self) -> F64 { likelihood.of_counts(@deliveries, @loss_runs) }

fn find_wall(records: [Record], levels: [F64], blur: F64, source: Source) -> Wall? {
  require levels.size == records.size
  claim if all_arrived(records) { result is none }

  top = highest_delivered(records, levels)
  if top == 0.0 { return none }

  // The extra bin is for levels above the top.
  var tallies = [Tally {}; bins + 1], least_above_top = F64.infinity()
  for at, record in records {
    invariant if all_arrived(records) {
      every tally in tallies { tally.loss_runs == 0 }
    }

    level = levels[at]
    bin = if level > top { bins } else { (level / top * F64(bins)).to_int_clamped(0, bins - 1) }
    if level > top { least_above_top = min(least_above_top, level) }
    if at == 0 or records[at - 1].arrived is none { continue }
    tallies[bin].count(record)
  }

  (wall_bin, evidence) = try best_split(tallies, source)
  bin_width = top / F64(bins)
  edge = F64(wall_bin) * bin_width

  // If the levels are noisy, losses begin to rise some way below the wall.
  var foot = wall_bin
  while best_split(tallies[..foot], source) is some((lower, _)) { foot = lower }

  // Noise that let deliveries get above the wall may have put its losses as far below.
  noise = min(blur + (top - edge) + source.staleness * edge, edge / 2.0)

  // If a queue grows until something else is lost, then one loss is bound to be at its top. A tiny
  // queue that's flooded gives little to compare with, but loses packet after packet above its top.
  overflows = tallies[wall_bin..].sum(tally => tally.loss_runs)
  is_certain =
    (evidence >= min_evidence and overflows > 1) or tallies[bins].loss_runs >= many_overflows
  Wall {
    level: if wall_bin == bins { (top + least_above_top) / 2.0 } else { edge },
    evidence,
    is_certain,
    safe_level: F64(foot - 1) * bin_width - noise,
  }
}

// Returns the first bin of the lossier side, and the evidence that the two sides differ. Ties go to
// the higher bin.
fn best_split(tallies: [Tally], source: Source) -> (Int, F64)? {
  claim if tallies.all(tally => tally.loss_runs == 0) { result is none }

  var whole = Tally {}, below = Tally {}, best: (Int, F64)? = none
  for tally in tallies { whole = whole.plus(tally) }
  if whole.loss_runs == 0 { return none }

  for bin in 1..tallies.size {
    below = below.plus(tallies[bin - 1])
    above = whole.minus(below)
    evidence = below.log_likelihood() + above.log_likelihood() - whole.log_likelihood()
    needed = if bin == bins { source.needed_at_top } else { source.needed }
    if above.is_lossier_than(below) and evidence >= needed and evidence >= (best?.1 else 0.0) {
      best = (bin, evidence)
    }
  }

  best
}
