// Fits a profile to a trace.
import ./bottleneck
import ./bursts { State }
import ./link { Loss, microbits_per_byte }
import ./overflow
import ./profile { Profile, QueueSize, Rate }
import ./reordering
import ./trace { Micros, Record, second }

// A base delay that's negative or longer than this means that the two clocks were set differently.
const max_real_delay = 60 * second

pub data Diagnosis {
  profile: Profile,
  causes: List<Loss?>,  // Why each packet was lost. It's empty if nothing arrived.
}

// The records have to be in sending order.
pub fn diagnose(records: [Record]) -> Diagnosis uses nothing {
  lateness = reordering.lateness(records)
  timing = bottleneck.estimate(records, lateness)
    else return Diagnosis { profile: Profile {}, causes: [] }
  holds = reordering.estimate(records, timing.passages, lateness)
  queue = overflow.find(records, timing, lateness)

  causes = List.filled_by(records.size, at => cause(records[at].arrived is none, queue.is_full[at]))
  steps = bursts.count_steps(
    List.filled_by(records.size, at => state(records[at].arrived is none, queue.is_full[at]))
  )
  profile = Profile {
    delay: real_delay(timing.floor),
    jitter: timing.jitter,
    rate: timing.rate,
    queue: queue_size(queue.depth, timing.rate),
    loss_start: steps.start_chance(),
    loss_end: steps.end_chance(),
    reorder: holds.chance,
    reorder_delay: holds.delay,
  }

  Diagnosis { profile, causes }
}

table cause(is_lost: Bool, is_full: Bool) -> Loss? {
  false | _     => none
  true  | true  => :queue
  true  | false => :random
}

table state(is_lost: Bool, is_full: Bool) -> State {
  _     | true  => :hidden
  false | false => :good
  true  | false => :bad
}

fn queue_size(depth: F64?, rate: Rate?) -> QueueSize? {
  QueueSize.of(try ((try depth) * F64(try rate) / F64(microbits_per_byte)).round().to_int())
}

fn real_delay(floor: Int) -> Micros? {
  if 0 <= floor <= max_real_delay { floor } else { none }
}
