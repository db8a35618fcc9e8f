// Finds the losses that a full queue explains, and the queue's depth.
import ./arrivals { Arrivals }
import ./buffering
import ./crowding
import ./levels { highest_delivered }
import ./link { microbits_per_byte }
import ./profile { QueueSize, Rate }
import ./readings { Readings }
import ./timing { Timing }
import ./trace { Micros, Record, all_arrived, in_sending_order, largest_delivered }
import ./units { micros_per_byte }
import ./wall { Reading }

const max_deepening = 1.25  // A wall can still be the end of a queue this many times as deep.

pub data Overflow {
  depth: F64?,          // In microseconds.
  is_full: List<Bool>,  // Whether each packet met a queue that was full, as far as we can tell.
  wall_level: F64,      // It's infinite if there's no wall.
}

pub fn find(records: [Record], timing: Timing, lateness: [Micros]) -> Overflow {
  require timing.passages.size == records.size, lateness.size == records.size
  proved require in_sending_order(records)
  claim result.is_full.size == records.size
  claim if all_arrived(records) { result.depth is none }

  // A packet that needed more room than any delivered one had is always taken to have met a full
  // queue.
  claim every at in 0..records.size {
    if needed_more_than_any_delivery(records, timing, at) { result.is_full[at] }
  }

  // So is one that needed more than the depth that's stated.
  claim if result.depth is some(depth) {
    every at in 0..records.size {
      if timing.passages[at].queued > depth { result.is_full[at] }
    }
  }

  // And so is one that a stall had no room for, even if the replay doesn't show that stall.
  claim every at, is_full in buffering.find_full(records, timing, lateness) {
    if is_full { result.is_full[at] }
  }

  // No depth is stated that the deliveries rule out.
  claim if result.depth is some(depth) { holds_deliveries(records, timing, depth) }

  // We go by whichever levels explain the losses best. A guess that shows a wall counts either way,
  // since jitter can hide some of a shallow queue's overflows from the others.
  guess = readings.guessed(records, timing)
  Readings { best: measured, staying_up } =
    take readings.allowing_for_hidden_stalls(Arrivals { records, lateness }, timing)
  Reading { levels: best_levels, wall, shows_depth } = if guess.is_better_than(measured) {
    guess
  } else {
    measured
  }

  replayed = levels.replayed(timing)
  top = highest_delivered(records, replayed)
  wall_level = wall?.level else F64.infinity()
  safe_level = wall?.safe_level else F64.infinity()
  in_full_stall = buffering.find_full(records, timing, lateness)
  var is_full = List<Bool>(), explains_all = true
  for at, record in records {
    had_no_room = replayed[at] > top or replayed[at] > wall_level
    is_near_wall = best_levels[at] > safe_level or guess.is_full(at) or staying_up.is_full(at)
    is_full.push(had_no_room or is_near_wall or in_full_stall[at])
    if record.arrived is none and not is_full[at] { explains_all = false }
  }

  // It takes less to suspect a full queue than to state its depth, unless nothing else loses
  // packets.
  depth: F64? = if shows_depth and wall is some(found) and (found.is_certain or explains_all) {
    believable_depth(records, timing, found.level)
  } else {
    none
  }

  if explains_all or timing.rate is none { return Overflow { depth, is_full, wall_level } }

  room = wall?.level else longest_stay(records, timing, lateness)
  queue = crowding.Queue {
    room,
    safe_level: wall?.safe_level else room,
    is_certain: wall?.is_certain else false,
  }

  Overflow { depth, is_full: crowding.add_crowded_out(records, timing, queue, is_full), wall_level }
}

// Whether the deliveries show that the queue is plainly deeper than the wall somewhere.
pub fn Overflow.is_outgrown(self, records: [Record], timing: Timing) -> Bool {
  highest_delivered(records, levels.replayed(timing))
    > max_deepening * @wall_level + levels.blur(records, timing)
}

pub fn queue_size(depth: F64?, rate: Rate?) -> QueueSize? {
  QueueSize.of(try ((try depth) * F64(try rate) / F64(microbits_per_byte)).round().to_int())
}

// A wall shows where losses rise, but the deliveries may show that the queue is deeper than that.
// If it's much deeper, only the losses above all of them can give its depth.
fn believable_depth(records: [Record], timing: Timing, wall_level: F64) -> F64? {
  require timing.passages.size == records.size

  if holds_deliveries(records, timing, wall_level) { return wall_level }
  replayed = levels.replayed(timing)
  var depth = highest_delivered(records, replayed)
  if depth > max_deepening * wall_level {
    higher = try wall.find(records, replayed, 0.0, :topmost)
    if not higher.is_certain { return none }
    depth = higher.level
  }

  if depth > wall_level and holds_deliveries(records, timing, depth) { depth } else { none }
}

// Noise can make a packet's level seem higher than it was, but can't make the packet larger.
fn holds_deliveries(records: [Record], timing: Timing, depth: F64) -> Bool {
  require timing.passages.size == records.size

  largest = largest_delivered(records)
  noise = F64(timing.jitter else 0) + F64(largest) * micros_per_byte(timing.rate)
  for at, record in records {
    if record.arrived is not none and timing.passages[at].queued > depth + noise { return false }
  }

  queue_size(depth, timing.rate) is some(bytes) and largest <= bytes
}

// The longest that a delivered packet spent at the bottleneck. Any delay that isn't jitter or a
// hold counts, since it may have waited behind packets that the replay leaves out.
fn longest_stay(records: [Record], timing: Timing, lateness: [Micros]) -> F64 {
  var longest = 0.0
  for at, passage in timing.passages {
    if records[at].arrived is none { continue }
    unexplained = if lateness[at] == 0 { passage.excess - F64(timing.jitter else 0) } else { 0.0 }
    longest = max(longest, passage.queued + max(unexplained, 0.0))
  }

  longest
}

pub spec fn needed_more_than_any_delivery(records: [Record], timing: Timing, at: Int) -> Bool {
  0 <= at < records.size
    and timing.passages.size == records.size
    and timing.passages[at].queued > 0.0
    and every other in 0..records.size {
      if records[other].arrived is not none {
        timing.passages[at].queued > timing.passages[other].queued
      }
    }
}

pub spec fn is_plainly_exceeded(records: [Record], timing: Timing, depth: F64) -> Bool {
  one_packet = F64(largest_delivered(records)) * micros_per_byte(timing.rate)
  timing.passages.size == records.size and any at, record in records {
    record.arrived is not none
      and timing.passages[at].queued > depth + (F64(timing.jitter else 0) + one_packet)
  }
}
