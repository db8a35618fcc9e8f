// Chooses the levels that explain a trace's losses best. Hidden stalls and bad spells both add
// delay just where packets are lost, so they'd make walls of their own, and are taken out first.
import ./arrivals { Arrivals }
import ./hidden_stalls
import ./levels
import ./spells
import ./timing { Passage, Timing }
import ./trace { Record, all_arrived }
import ./wall { Reading }

pub data Readings {
  best: Reading,
  staying_up: Reading = Reading {},  // Only the delay that stays up, if the trace has a bad spell.
}

pub fn allowing_for_hidden_stalls(arrivals: Arrivals, timing: Timing) -> Readings {
  require timing.passages.size == arrivals.records.size
  claim if all_arrived(arrivals.records) { result.best.wall is none }

  hidden = hidden_stalls.find(arrivals, timing)
  if hidden.is_empty() {
    return allowing_for_spells(arrivals, timing, timing.passages)
  }

  calm = allowing_for_spells(arrivals, timing, hidden_stalls.without_waits(timing.passages, hidden))
  if not timing.halts.is_empty() { return calm }

  // If no stall was found, those waits may have been in a queue that someone else filled at once.
  var with_waits = allowing_for_spells(arrivals, timing, timing.passages)
  with_waits.best.shows_depth =
    calm.best.wall?.is_certain == true or not with_waits.best.is_better_than(calm.best)
  with_waits
}

// The seen levels are read from `shown`, in place of the timing's own passages.
fn allowing_for_spells(arrivals: Arrivals, timing: Timing, shown: [Passage]) -> Readings {
  require timing.passages.size == arrivals.records.size, shown.size == arrivals.records.size
  claim if all_arrived(arrivals.records) { result.best.wall is none }

  Arrivals { records, lateness, .. } = arrivals
  blur = levels.blur(records, timing)
  replayed = Reading.new(records, levels.replayed(timing), blur, :replayed)
  seen = Reading.new(records, levels.seen(records, shown, lateness), blur, :seen)
  if not seen.is_better_than(replayed) { return Readings { best: replayed } }

  // Nothing overtakes a held packet if those behind it are lost. So leaving out the overtaken ones
  // leaves just the holds that come before losses, and the wall has to show with them all in too.
  with_holds = levels.seen(records, shown, List.filled(records.size, 0))
  if wall.find(records, with_holds, blur, :held) is none { return Readings { best: replayed } }

  // A bad spell makes a wall just above the calm jitter. So if there is one, we look again without
  // the jitter.
  sightings = spells.sightings_in(records, shown, lateness)
  if not spells.has_bad_spell(records, sightings) { return Readings { best: seen } }

  passages = spells.without_jitter(shown, sightings)
  steady = Reading.new(records, levels.seen(records, passages, lateness), blur, :seen)
  Readings {
    best: if steady.is_better_than(replayed) { steady } else { replayed },
    staying_up: spells.where_delay_stays_up(seen, records, passages, sightings),
  }
}

// Returns an empty reading if the rate is known.
pub fn guessed(records: [Record], timing: Timing) -> Reading {
  claim if all_arrived(records) { result.wall is none }

  if timing.rate is not none { return Reading {} }
  Reading.new(records, levels.guessed(records), 0.0, :guessed)
}
