// Tells the jitter of a *bad spell*, in which random loss rises too, from the delay of a queue.
//
// Jitter jumps about from packet to packet, and keeps coming back near the base. A queue's delay
// stays up. Both are judged by the *usual jump* among nearby packets, since a spell has its own.
import ./levels { highest_delivered }
import ./tally { Tally, best_split }
import ./timing { Passage }
import ./trace { Micros, Record }
import ./wall { Reading }

// Packets that leave the bottleneck together hold each other up, and so share their jitter. So we
// go by the least delay in each *slot* of this many microseconds.
const slot_length = 8000.0
const block = 16  // How many slots show a usual jump.

// Heights are counted in usual jumps. Even jitter is about 4 of those wide.
const near_base = 1.3

// In a bad spell, the delay is near the base beside at least this share of the runs of losses. For
// even jitter it's over half.
const min_percent_near_base = 20

// How much likelier it has to make the trace that larger jumps lose more, as a natural logarithm.
const min_evidence = 6.0
const jump_bins = 256

// A *rise* is a time in which the delay is above some level. It's more than jitter if its heights
// above that add up to over the limit. Each slot counts once, and for no more than the cap.
table Rise | level: F64 | cap: F64       | limit: F64 {
  high     | 3.0        | F64.infinity() | 20.0
  long     | 2.0        | 0.25           | 10.0
}

// What a packet that arrived in order shows of the delay that the replay doesn't explain.
pub data Sighting {
  at: Size,
  slot: Size,
  excess: F64,
  usual_jump: F64 = 0.0,
  is_near_base: Bool = false,
  stays_up: Bool = false,
}

pub fn sightings_in(records: [Record], passages: [Passage], lateness: [Micros]) -> List<Sighting> {
  var sightings = List<Sighting>(), lows = List<F64>(), slot_end = 0.0
  for at, record in records {
    if record.arrived is none or lateness[at] > 0 { continue }
    Passage { queued, excess } = passages[at]
    left_at = F64(record.sent - records[0].sent) + queued
    if lows.is_empty() or left_at >= slot_end {
      lows.push(excess)
      slot_end = left_at + slot_length
    }

    slot = lows.size - 1
    lows[slot] = min(lows[slot], excess)
    sightings.push(Sighting { at, slot, excess })
  }

  jumps = usual_jumps(lows)
  for edit sighting in sightings {
    sighting.usual_jump = jumps[sighting.slot / block]
    sighting.is_near_base = lows[sighting.slot] <= near_base * sighting.usual_jump
  }

  for rise in Rise.all { mark_rises(edit sightings, rise) }
  sightings
}

// Returns one for each block. That's the greatest that it or a neighbor shows, since a spell may
// begin or end partway through it.
fn usual_jumps(lows: [F64]) -> List<F64> {
  var jumps = List.filled(lows.size.round_up(block), 0.0)
  for slot in 2..lows.size {
    // A queue that goes on filling or draining at the same pace makes no jump.
    (change, last_change) = (lows[slot] - lows[slot - 1], lows[slot - 1] - lows[slot - 2])
    jumps[slot] = min(change.abs(), (change - last_change).abs())
  }

  own = jumps.chunks(block).map(chunk => middling(chunk))
  List.filled_by(own.size, at => own[max(at - 1, 0)..min(at + 2, own.size)].max() else never)
}

// A plain median would go in whole ticks of a coarse clock, so this is the mean of the middle five.
fn middling(jumps: [F64]) -> F64 {
  jumps.sorted_by(jump => jump)[block / 2 - 2..=block / 2 + 2].sum() / 5.0
}

// Marks the whole of each rise of this kind that's more than jitter.
fn mark_rises(edit sightings: [Sighting], rise: Rise) {
  var unmarked = 0, total = 0.0
  for at in 0..sightings.size {
    Sighting { slot, excess, usual_jump, .. } = sightings[at]
    if excess <= rise.level * usual_jump {
      (unmarked, total) = (at + 1, 0.0)
      continue
    }

    height = min(excess / usual_jump - rise.level, rise.cap)  // With no jitter, that's the cap.
    is_new_slot = at == 0 or sightings[at - 1].slot != slot
    total = if is_new_slot { total + height } else { max(total, height) }
    if total > rise.limit {
      for edit sighting in sightings[unmarked..=at] { sighting.stays_up = true }
      unmarked = at + 1
    }
  }
}

// Leaves only the excess that stays up.
pub fn without_jitter(passages: [Passage], sightings: [Sighting]) -> List<Passage> {
  claim result.size == passages.size

  var steady = copy passages
  for sighting in sightings {
    if not sighting.stays_up { steady[sighting.at].excess = 0.0 }
  }

  steady
}

// Whether jitter and loss rise together. A very shallow queue makes the delay jump about too, but
// it's seldom near the base just as that overflows.
pub fn has_bad_spell(records: [Record], sightings: [Sighting]) -> Bool {
  var tallies = [Tally {}; jump_bins], near_base_tallies = [Tally {}; jump_bins]
  for next in 1..sightings.size {
    (before, after) = (sightings[next - 1], sightings[next])
    if before.stays_up or after.stays_up { continue }

    // Jitter comes on any scale, so each bin is about an eighth higher than the last.
    bin = (8.0 * before.usual_jump.ln()).to_int_clamped(0, jump_bins - 1)
    tallies[bin].count(records[before.at + 1])
    if before.is_near_base or after.is_near_base {
      near_base_tallies[bin].count(records[before.at + 1])
    }
  }

  rough = (best_split(tallies, _ => min_evidence) else return false).bin
  100 * near_base_tallies[rough..].sum(tally => tally.loss_runs)
    >= min_percent_near_base * tallies[rough..].sum(tally => tally.loss_runs)
}

// A few overflows make no wall beside a spell's many losses. So the seen wall still counts
// where the delay stays up above any replayed delivery, unless more is lost below the wall.
pub fn where_delay_stays_up(
  seen: Reading,
  records: [Record],
  steady: [Passage],
  sightings: [Sighting],
) -> Reading {
  require steady.size == records.size

  top = highest_delivered(records, steady.map(passage => passage.queued))
  var staying_up = Reading { levels: List.filled(records.size, -F64.infinity()), wall: seen.wall }
  var up = Tally {}, calm = Tally {}
  for index, sighting in sightings {
    (before, after) = (sighting.at, sightings.get(index + 1)?.at else (records.size - 1))
    if before == after { break }
    excess = max(steady[before].excess, steady[after].excess)
    for at in before + 1..=after {
      if steady[at].queued + excess > top { staying_up.levels[at] = seen.levels[at] }
    }

    if staying_up.is_full(before + 1) { up.count(records[before + 1]) }
    if not seen.is_full(before + 1) { calm.count(records[before + 1]) }
  }

  // A wall can be so low that nothing is below it.
  if up.loss_runs > 0 and not calm.is_lossier_than(up) { staying_up } else { Reading {} }
}
