// Estimates the jitter, as the width of a uniform spread that matches the packets' excess delays.
//
// Overtaken packets were held back, so they're left out. But a hold is *hidden* if nothing followed
// closely enough to overtake the packet, and the profile's reordering inflicts those holds too.
import ./arrivals { Arrivals }
import ./quantile { Ranking }
import ./reordering
import ./timing { Passage }
import ./trace { Micros, count_arrived }
import ./units { rounded }

const usual_rank = 90   // The highest tenth of the delays is ignored.
const min_share = 0.05  // So fewer hidden holds than this hardly matter.

pub fn estimate(arrivals: Arrivals, passages: [Passage]) -> Micros? {
  claim if result is not none { count_arrived(arrivals.records) >= 2 }

  Arrivals { records, lateness, .. } = arrivals
  var values = List<Int>()
  for at in 0..records.size {
    invariant values.size <= count_arrived(records[..at])

    if arrivals.is_undisturbed(at) { values.push(rounded(passages[at].excess)) }
  }

  if values.size < 2 { return none }
  var excesses = Ranking.new(values)
  if reordering.usual_hold(records, passages, lateness) is some(hold) {
    are_removed = remove_hidden_holds(edit excesses, hold)
    if not are_removed and is_borne_out(hold, lateness) {
      return width_of_mixture(excesses, hold, reordering.hidden_share(records, lateness, hold))
    }
  }

  width(excesses.at(usual_rank))
}

// Packets that arrive together can swap places by a hair, which shows no hold.
fn is_borne_out(hold: Int, lateness: [Micros]) -> Bool {
  2 * lateness.count(late => late > hold / 20) > reordering.count_overtaken(lateness)
}

fn width(at_usual_rank: Int?) -> Micros? {
  Micros.of(try (try at_usual_rank).mul_div(100, usual_rank, :floor))
}

// Returns false unless they stand apart from the other delays. That takes jitter that thins out
// well before a hold's length, and delays that grow common again there.
pub fn remove_hidden_holds(edit delays: Ranking, hold: Int) -> Bool {
  (low, high) = (hold - hold / 4, hold + hold / 4)
  spread = width(delays.at_among_below(low, usual_rank)) else return false
  in_valley = delays.count_between(hold / 2, low)  // That's half as wide as from low to high.
  if spread >= low - low / 10 or delays.count_between(low, high) < 2 * in_valley { return false }

  delays.remove_between(low, high + 2 * spread)
  true
}

// For when a share of the delays are a hold longer, and we can't tell which. Those fill the highest
// ranks, so the whole spread is one hold wider than the jitter, even if the share is only rough.
fn width_of_mixture(excesses: Ranking, hold: Int, share: F64) -> Micros? {
  with_holds = try width(excesses.at(usual_rank))
  if share < min_share { return with_holds }

  // The highest hundredth of all the delays is this much of the held ones.
  above = 0.01 / share
  uniform = rounded(F64((try excesses.at(99)) - hold) / (1.0 - above))

  // Delays that don't bear out that picture are left as they are.
  if 0 <= uniform < with_holds { uniform } else { with_holds }
}
