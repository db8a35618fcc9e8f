// Fits a profile to a trace.
import ./bottleneck
import ./bursts { State }
import ./profile { Profile }
import ./reordering
import ./trace { Micros, Record, second }

// A base delay that's negative or longer than this means that the two clocks were set differently.
const max_real_delay = 60 * second

// The records have to be in sending order.
pub fn fit(records: [Record]) -> Profile uses nothing {
  lateness = reordering.lateness(records)
  timing = bottleneck.estimate(records, lateness) else return Profile {}
  holds = reordering.estimate(records, timing.passages, lateness)
  steps = bursts.count_steps(records.map(record => if record.arrived is none {
    State.bad
  } else {
    :good
  }))

  Profile {
    delay: real_delay(timing.floor),
    jitter: timing.jitter,
    rate: timing.rate,
    loss_start: steps.start_chance(),
    loss_end: steps.end_chance(),
    reorder: holds.chance,
    reorder_delay: holds.delay,
  }
}

fn real_delay(floor: Int) -> Micros? {
  if 0 <= floor <= max_real_delay { floor } else { none }
}
