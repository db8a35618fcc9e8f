// Fits a profile to a trace.
import ./bottleneck
import ./profile { Profile }
import ./trace { Micros, Record, second }

// A base delay that's negative or longer than this means that the two clocks were set differently.
const max_real_delay = 60 * second

// The records have to be in sending order.
pub fn fit(records: [Record]) -> Profile uses nothing {
  timing = bottleneck.estimate(records) else return Profile {}
  Profile { delay: real_delay(timing.floor), jitter: timing.jitter, rate: timing.rate }
}

fn real_delay(floor: Int) -> Micros? {
  if 0 <= floor <= max_real_delay { floor } else { none }
}
