// Finds the losses that a full queue explains, and the queue's depth.
import ./arrivals { Arrivals }
import ./buffering
import ./crowding
import ./halt_search
import ./levels { highest_delivered }
import ./link { microbits_per_byte }
import ./profile { QueueSize, Rate }
import ./spells { Sighting }
import ./tally { Tally, best_split }
import ./timing { Passage, Timing }
import ./trace { Micros, Record, all_arrived, in_sending_order, largest_delivered }
import ./units { micros_per_byte }
import ./wall { Reading }

const min_confirmation = 3.0  // For one that a longer trace has already shown.
const min_objections = 20     // Fewer deliveries above such a wall don't speak against it.
const max_deepening = 1.25    // A wall can still be the end of a queue this many times as deep.

// In a bad spell, the delay is near the base beside at least this share of the runs of losses. For
// even jitter it's over half.
const min_percent_near_base = 20
const min_spell_evidence = 6.0
const jump_bins = 256

pub data Overflow {
  depth: F64?,          // In microseconds.
  is_full: List<Bool>,  // Whether each packet met a queue that was full, as far as we can tell.
  wall_level: F64,      // It's infinite if there's no wall.
}

pub fn find(records: [Record], timing: Timing, lateness: [Micros]) -> Overflow {
  require timing.passages.size == records.size, lateness.size == records.size
  proved require in_sending_order(records)
  claim result.is_full.size == records.size
  claim if all_arrived(records) { result.depth is none }

  // A packet that needed more room than any delivered one had is always taken to have met a full
  // queue.
  claim every at in 0..records.size {
    if needed_more_than_any_delivery(records, timing, at) { result.is_full[at] }
  }

  // So is one that needed more than the depth that's stated.
  claim if result.depth is some(depth) {
    every at in 0..records.size {
      if timing.passages[at].queued > depth { result.is_full[at] }
    }
  }

  // And so is one that a stall had no room for, even if the replay doesn't show that stall.
  claim every at, is_full in buffering.find_full(records, timing, lateness) {
    if is_full { result.is_full[at] }
  }

  // No depth is stated that the deliveries rule out.
  claim if result.depth is some(depth) { holds_deliveries(records, timing, depth) }

  // We go by whichever levels explain the losses best. A guess that shows a wall counts either way,
  // since jitter can hide some of a shallow queue's overflows from the others.
  guess = guessed_reading(records, timing)
  (measured, standing) = best_measurement(records, timing, lateness)
  Reading { levels: best_levels, wall, shows_depth } = if guess.is_better_than(measured) {
    guess
  } else {
    measured
  }

  replayed = levels.replayed(timing)
  top = highest_delivered(records, replayed)
  wall_level = wall?.level else F64.infinity()
  safe_level = wall?.safe_level else F64.infinity()
  in_full_stall = buffering.find_full(records, timing, lateness)
  var is_full = List<Bool>(), explains_all = true
  for at, record in records {
    had_no_room = replayed[at] > top or replayed[at] > wall_level
    is_near_wall = best_levels[at] > safe_level or guess.is_full(at) or standing.is_full(at)
    is_full.push(had_no_room or is_near_wall or in_full_stall[at])
    if record.arrived is none and not is_full[at] { explains_all = false }
  }

  // It takes less to suspect a full queue than to state its depth, unless nothing else loses
  // packets.
  depth: F64? = if shows_depth and wall is some(found) and (found.is_certain or explains_all) {
    believable_depth(records, timing, found.level)
  } else {
    none
  }

  if explains_all or timing.rate is none { return Overflow { depth, is_full, wall_level } }

  room = wall?.level else longest_stay(records, timing, lateness)
  queue = crowding.Queue {
    room,
    safe_level: wall?.safe_level else room,
    is_certain: wall?.is_certain else false,
  }

  Overflow { depth, is_full: crowding.add_crowded_out(records, timing, queue, is_full), wall_level }
}

// Whether the deliveries show that the queue is plainly deeper than the wall somewhere.
pub fn Overflow.is_outgrown(self, records: [Record], timing: Timing) -> Bool {
  highest_delivered(records, levels.replayed(timing))
    > max_deepening * @wall_level + levels.blur(records, timing)
}

// Whether the packets that are said to have met a full queue plainly lose more than the others, or
// are too few to say otherwise.
pub fn is_borne_out(records: [Record], is_full: [Bool]) -> Bool {
  require is_full.size == records.size

  var full = Tally {}, others = Tally {}
  for at, record in records {
    if at > 0 and records[at - 1].arrived is none { continue }
    if is_full[at] { full.count(record) } else { others.count(record) }
  }

  full.deliveries < min_objections
    or (full.is_lossier_than(others) and full.evidence_against(others) >= min_confirmation)
}

pub fn queue_size(depth: F64?, rate: Rate?) -> QueueSize? {
  QueueSize.of(try ((try depth) * F64(try rate) / F64(microbits_per_byte)).round().to_int())
}

// A wall shows where losses rise, but the deliveries may show that the queue is deeper than that.
// If it's much deeper, only the losses above all of them can give its depth.
fn believable_depth(records: [Record], timing: Timing, wall_level: F64) -> F64? {
  require timing.passages.size == records.size

  if holds_deliveries(records, timing, wall_level) { return wall_level }
  replayed = levels.replayed(timing)
  var depth = highest_delivered(records, replayed)
  if depth > max_deepening * wall_level {
    higher = try wall.find(records, replayed, 0.0, :topmost)
    if not higher.is_certain { return none }
    depth = higher.level
  }

  if depth > wall_level and holds_deliveries(records, timing, depth) { depth } else { none }
}

// Noise can make a packet's level seem higher than it was, but can't make the packet larger.
fn holds_deliveries(records: [Record], timing: Timing, depth: F64) -> Bool {
  require timing.passages.size == records.size

  largest = largest_delivered(records)
  noise = F64(timing.jitter else 0) + F64(largest) * micros_per_byte(timing.rate)
  for at, record in records {
    if record.arrived is not none and timing.passages[at].queued > depth + noise { return false }
  }

  queue_size(depth, timing.rate) is some(bytes) and largest <= bytes
}

// The longest that a delivered packet spent at the bottleneck. Any delay that isn't jitter or a
// hold counts, since it may have waited behind packets that the replay leaves out.
fn longest_stay(records: [Record], timing: Timing, lateness: [Micros]) -> F64 {
  var longest = 0.0
  for at, passage in timing.passages {
    if records[at].arrived is none { continue }
    unexplained = if lateness[at] == 0 { passage.excess - F64(timing.jitter else 0) } else { 0.0 }
    longest = max(longest, passage.queued + max(unexplained, 0.0))
  }

  longest
}

pub spec fn needed_more_than_any_delivery(records: [Record], timing: Timing, at: Int) -> Bool {
  0 <= at < records.size
    and timing.passages.size == records.size
    and timing.passages[at].queued > 0.0
    and every other in 0..records.size {
      if records[other].arrived is not none {
        timing.passages[at].queued > timing.passages[other].queued
      }
    }
}

pub spec fn is_plainly_exceeded(records: [Record], timing: Timing, depth: F64) -> Bool {
  one_packet = F64(largest_delivered(records)) * micros_per_byte(timing.rate)
  timing.passages.size == records.size and any at, record in records {
    record.arrived is not none
      and timing.passages[at].queued > depth + (F64(timing.jitter else 0) + one_packet)
  }
}

// The second reading is for delay that stays up, and is empty unless the trace has a bad spell.
fn best_measurement(records: [Record], timing: Timing, lateness: [Micros]) -> (Reading, Reading) {
  require timing.passages.size == records.size, lateness.size == records.size
  claim if all_arrived(records) { result.0.wall is none }

  hidden = halt_search.find_hidden(Arrivals { records, lateness }, timing)
  if hidden.is_empty() { return measure(records, timing, timing.passages, lateness) }

  // Stalls are hidden just where losses are, so their waits would make a wall.
  var passages = copy timing.passages
  for halt in hidden {
    for edit passage in passages[halt.first..=halt.last] {
      passage.excess = max(passage.excess - F64(halt.length), 0.0)
    }
  }

  (calm, calm_standing) = measure(records, timing, passages, lateness)
  if not timing.halts.is_empty() { return (calm, calm_standing) }

  // If no stall was found, those waits may have been in a queue that someone else filled at once.
  (seen, standing) = measure(records, timing, timing.passages, lateness)
  shows_depth = calm.wall?.is_certain == true or not seen.is_better_than(calm)
  (Reading { ..seen, shows_depth }, standing)
}

// The seen levels are read from `shown`, in place of the timing's own passages.
fn measure(
  records: [Record],
  timing: Timing,
  shown: [Passage],
  lateness: [Micros],
) -> (Reading, Reading) {
  require timing.passages.size == records.size,
    shown.size == records.size,
    lateness.size == records.size
  claim if all_arrived(records) { result.0.wall is none }

  blur = levels.blur(records, timing)
  replayed = Reading.new(records, levels.replayed(timing), blur, :replayed)
  seen = Reading.new(records, levels.seen(records, shown, lateness), blur, :seen)
  if not seen.is_better_than(replayed) { return (replayed, Reading {}) }

  // Nothing overtakes a held packet if those behind it are lost. So leaving out the overtaken ones
  // leaves just the holds that come before losses, and the wall has to show with them all in too.
  with_holds = levels.seen(records, shown, List.filled(records.size, 0))
  if wall.find(records, with_holds, blur, :held) is none { return (replayed, Reading {}) }

  // A bad spell makes a wall of its own, just above the calm jitter. So if there is one, we look
  // again without the jitter.
  sightings = spells.sightings_in(records, shown, lateness)
  if not has_bad_spell(records, sightings) { return (seen, Reading {}) }

  passages = spells.without_jitter(shown, sightings)
  steady = Reading.new(records, levels.seen(records, passages, lateness), blur, :seen)
  standing = where_delay_stays_up(seen, records, passages, sightings)
  (if steady.is_better_than(replayed) { steady } else { replayed }, standing)
}

// Whether jitter and loss rise together. A very shallow queue makes the delay jump about too, but
// it's seldom near the base just as that overflows.
fn has_bad_spell(records: [Record], sightings: [Sighting]) -> Bool {
  var tallies = [Tally {}; jump_bins], near_base = [Tally {}; jump_bins]
  for next in 1..sightings.size {
    (before, after) = (sightings[next - 1], sightings[next])
    if before.stays_up or after.stays_up { continue }

    // Jitter comes on any scale, so each bin is about an eighth higher than the last.
    bin = (8.0 * before.usual_jump.ln()).to_int_clamped(0, jump_bins - 1)
    tallies[bin].count(records[before.at + 1])
    if before.is_near_base or after.is_near_base { near_base[bin].count(records[before.at + 1]) }
  }

  rough = (best_split(tallies, _ => min_spell_evidence) else return false).bin
  100 * near_base[rough..].sum(tally => tally.loss_runs)
    >= min_percent_near_base * tallies[rough..].sum(tally => tally.loss_runs)
}

// A few overflows make no wall beside a spell's many losses. So the seen wall still counts
// where the delay stays up above any replayed delivery, unless more is lost below the wall.
fn where_delay_stays_up(
  seen: Reading,
  records: [Record],
  steady: [Passage],
  sightings: [Sighting],
) -> Reading {
  require steady.size == records.size

  top = highest_delivered(records, steady.map(passage => passage.queued))
  var standing = Reading { levels: List.filled(records.size, -F64.infinity()), wall: seen.wall }
  var up = Tally {}, calm = Tally {}
  for index, sighting in sightings {
    (before, after) = (sighting.at, sightings.get(index + 1)?.at else (records.size - 1))
    if before == after { break }
    excess = max(steady[before].excess, steady[after].excess)
    for at in before + 1..=after {
      if steady[at].queued + excess > top { standing.levels[at] = seen.levels[at] }
    }

    if standing.is_full(before + 1) { up.count(records[before + 1]) }
    if not seen.is_full(before + 1) { calm.count(records[before + 1]) }
  }

  // A wall can be so low that nothing is below it.
  if up.loss_runs > 0 and not calm.is_lossier_than(up) { standing } else { Reading {} }
}

// Returns an empty reading if the rate is known.
fn guessed_reading(records: [Record], timing: Timing) -> Reading {
  claim if all_arrived(records) { result.wall is none }

  if timing.rate is not none { return Reading {} }
  Reading.new(records, levels.guessed(records), 0.0, :guessed)
}
