// Estimates how often a packet is held back, and for how long.
import ./bottleneck { Passage, rounded }
import ./profile { Chance, share }
import ./quantile { Ranking }
import ./trace { Micros, Record }

// If no packet was overtaken, only those that arrived this close together count as evidence.
const plausible_delay = 50_000

pub data Reordering { chance: Chance?, delay: Micros? }

// For each record, how long after some later packet it arrived, or 0 if it wasn't overtaken.
pub fn lateness(records: [Record]) -> List<Micros> {
  claim result.size == records.size

  var lateness: List<Micros> = List.filled(records.size, 0), earliest: Micros? = none
  for at, record in reverse records {
    arrived = record.arrived else continue
    if earliest is some(later) and later < arrived {
      lateness[at] = arrived - later
    } else {
      earliest = arrived
    }
  }

  lateness
}

pub fn estimate(records: [Record], passages: [Passage], lateness: [Micros]) -> Reordering {
  require passages.size == records.size, lateness.size == records.size

  // Comparing with the last packet that kept its place cancels any delay that the two shared.
  var holds = List<Int>(), usual_excess = 0.0
  for at, record in records {
    if lateness[at] > 0 {
      holds.push(max(rounded(passages[at].excess - usual_excess), lateness[at]))
    } else if record.arrived is not none {
      usual_excess = passages[at].excess
    }
  }

  overtaken = holds.size
  hold = Ranking.new(holds).at(50)
  chance = share(overtaken, count_exposed(records, lateness, hold else plausible_delay))
  Reordering { chance, delay: if hold is some(micros) { Micros.of(micros) } else { none } }
}

// Counts the packets that kept their place, but would have lost it if they'd been held this long.
// The others may have been held without anyone seeing.
fn count_exposed(records: [Record], lateness: [Micros], hold: Int) -> Size {
  require lateness.size == records.size

  var exposed = 0, previous: Micros? = none
  for at, record in records {
    arrived = record.arrived else continue
    if lateness[at] > 0 { continue }
    if previous is some(earlier) and arrived - earlier < hold { exposed += 1 }
    previous = arrived
  }

  exposed
}
