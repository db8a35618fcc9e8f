// Estimates how often a packet is held back, and for how long.
import ./profile { Chance, is_share, share }
import ./quantile { Ranking }
import ./timing { Passage }
import ./trace { Micros, Record, count_lost }
import ./units { rounded }

// If no packet was overtaken, only those that arrived this close together count as evidence.
const plausible_delay = 50_000

pub data Reordering { chance: Chance?, delay: Micros? }

// For each record, how long after some later packet it arrived, or 0 if it wasn't overtaken.
pub fn lateness(records: [Record]) -> List<Micros> {
  claim result.size == records.size
  claim every at in 0..records.size { (result[at] > 0) == was_overtaken(records, at) }

  var lateness: List<Micros> = List.filled(records.size, 0), earliest: Micros? = none
  for at, record in reverse records {
    invariant every done in at..records.size {
      if records[done].arrived is some(time) { earliest is some(first) and first <= time }
    }

    invariant earliest is none or any done in at..records.size { records[done].arrived == earliest }

    arrived = record.arrived else continue
    if earliest is some(later) and later < arrived {
      lateness[at] = arrived - later
    } else {
      earliest = arrived
    }
  }

  lateness
}

spec fn was_overtaken(records: [Record], at: Int) -> Bool {
  require 0 <= at < records.size

  time = records[at].arrived else return false
  any later in at + 1..records.size { records[later].arrived is some(other) and other < time }
}

// Whether any of the packets from `first` to `end` was, even by one beyond them.
pub spec fn any_overtaken(records: [Record], first: Int, end: Int) -> Bool {
  any at in 0..records.size { first <= at < end and was_overtaken(records, at) }
}

// Counts the packets that arrived less than 50 ms after one that was sent before them.
pub spec fn count_close_arrivals(records: [Record]) -> Int {
  range_list(0, records.size).count(at => follows_within(records, at, 50_000))
}

spec fn follows_within(records: [Record], at: Int, gap: Int) -> Bool {
  if at < 0 or at >= records.size { return false }
  time = records[at].arrived else return false
  any earlier in 0..at {
    records[earlier].arrived is some(other) and time - other < gap
  }
}

pub fn estimate(records: [Record], passages: [Passage], lateness: [Micros]) -> Reordering {
  require passages.size == records.size, lateness.size == records.size
  proved require every at in 0..records.size {
    if was_overtaken(records, at) { lateness[at] > 0 }
  }

  claim if lateness.any(late => late > 0) {
    result.chance is some(ppm) and ppm > 0
  } else {
    result.delay is none and is_share(result.chance, 0, count_close_arrivals(records))
  }

  hold = usual_hold(records, passages, lateness)
  chance =
    share(count_overtaken(lateness), count_exposed(records, lateness, hold else plausible_delay))
  Reordering { chance, delay: if hold is some(micros) { Micros.of(micros) } else { none } }
}

// Returns the median of the overtaken packets' holds.
pub fn usual_hold(records: [Record], passages: [Passage], lateness: [Micros]) -> Int? {
  require lateness.size == records.size
  claim if lateness.all(late => late == 0) { result is none }

  // Comparing with the last packet that kept its place cancels any delay that the two shared.
  var holds = List<Int>(), usual_excess = 0.0
  for at, record in records {
    if lateness[at] > 0 {
      holds.push(max(rounded(passages[at].excess - usual_excess), lateness[at]))
    } else if record.arrived is not none {
      usual_excess = passages[at].excess
    }
  }

  Ranking.new(holds).at(50)
}

// Estimates what share of the packets that kept their place were held all the same.
pub fn hidden_share(records: [Record], lateness: [Micros], hold: Int) -> F64 {
  require count_overtaken(lateness) > 0

  overtaken = count_overtaken(lateness)
  in_place = records.size - count_lost(records) - overtaken
  exposed = count_exposed(records, lateness, hold)
  F64(overtaken) / F64(overtaken + exposed) * F64(in_place - exposed) / F64(in_place)
}

pub fn count_overtaken(lateness: [Micros]) -> Size { lateness.count(late => late > 0) }

// Counts the packets that kept their place, but would have lost it if they'd been held this long.
// The others may have been held without anyone seeing.
fn count_exposed(records: [Record], lateness: [Micros], hold: Int) -> Size {
  require lateness.size == records.size
  spec is_in_order = not any_overtaken(records, 0, records.size) and lateness.all(late => late == 0)
  claim if is_in_order {
    result == range_list(0, records.size).count(at => follows_within(records, at, hold))
  }

  var exposed = 0, previous: Micros? = none
  for at, record in records {
    invariant previous is none or any done in 0..at { records[done].arrived == previous }
    invariant if is_in_order {
      exposed == range_list(0, at).count(done => follows_within(records, done, hold))
        and every done in 0..at {
          if records[done].arrived is some(time) { previous is some(latest) and time <= latest }
        }
    }

    arrived = record.arrived else continue
    if lateness[at] > 0 { continue }
    if previous is some(earlier) and arrived - earlier < hold { exposed += 1 }
    previous = arrived
  }

  exposed
}
