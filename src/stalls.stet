// Measures a trace's stalls.
import ./halts { Halt }
import ./pauses { shortest_pause }
import ./profile { Period }
import ./trace { Micros, Record }

pub data Stalls {
  count: Size = 0,  // Of the whole ones.
  longest: Micros = 0,
  period: Period? = none,
  length: Micros? = none,
}

pub fn measure(records: [Record], found: [Halt]) -> Stalls {
  claim (result.period is none) == (result.length is none)
  claim if result.period is some(period) and result.length is some(length) { length < period }
  claim if result.count == 0 { result.period is none }

  lengths = found.filter(halt => halt.is_measured).map(halt => halt.length)
  longest = lengths.max() else return Stalls {}

  // A gap between packets is a pause if even the longest stall could have come and gone in it.
  watched = pauses.active_times(records, max(shortest_pause, longest)).last() else never
  (period, length) = (watched / lengths.size, lengths.sum() / lengths.size)
  stalls = Stalls { count: lengths.size, longest }
  if length < period { Stalls { ..stalls, period, length } } else { stalls }
}
