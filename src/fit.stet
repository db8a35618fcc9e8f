// Fits a profile to a trace.
import ./bottleneck
import ./bursts { State }
import ./link { Loss, microbits_per_byte }
import ./outages
import ./overflow
import ./profile { Profile, QueueSize, Rate }
import ./reordering
import ./trace { Micros, Record, all_arrived, second }

// A base delay that's negative or longer than this means that the two clocks were set differently.
const max_real_delay = 60 * second

pub data Diagnosis {
  profile: Profile,
  causes: List<Loss?>,  // Why each packet was lost. It's empty if nothing arrived.
}

pub fn diagnose(records: [Record]) -> Diagnosis uses nothing {
  require records.is_sorted_by(record => record.sent)

  // Whatever the trace, its profile can be saved and loaded again, unchanged.
  claim profile.decode(profile.encode(result.profile)) == result.profile by {
    profile.reads_back(result.profile)
  }

  // What the trace gives no evidence for is unknown.
  claim if records.all(record => record.arrived is none) { result.profile == Profile {} }
  claim if all_arrived(records) {
    result.profile.queue is none
      and result.profile.loss_end is none
      and result.profile.outage_every is none
      and result.profile.outage_length is none
  }

  claim if result.profile.rate is none { result.profile.queue is none }

  lateness = reordering.lateness(records)
  timing = bottleneck.estimate(records, lateness)
    else return Diagnosis { profile: Profile {}, causes: [] }
  holds = reordering.estimate(records, timing.passages, lateness)
  queue = overflow.find(records, timing, lateness)
  downtime = outages.find(records, queue.is_full)
  (causes, states) = explain(records, queue.is_full, downtime.is_down)
  steps = bursts.count_steps(states)

  fitted = Profile {
    delay: real_delay(timing.floor),
    jitter: timing.jitter,
    rate: timing.rate,
    queue: queue_size(queue.depth, timing.rate),
    outage_every: downtime.period,
    outage_length: downtime.length,
    loss_start: steps.start_chance(),
    loss_end: steps.end_chance(),
    reorder: holds.chance,
    reorder_delay: holds.delay,
  }

  Diagnosis { profile: fitted, causes }
}

// Gives each loss one cause, and says what each packet shows of the two-state model.
fn explain(records: [Record], is_full: [Bool], is_down: [Bool]) -> (List<Loss?>, List<State>) {
  require is_full.size == records.size, is_down.size == records.size
  claim result.0.size == records.size and result.1.size == records.size
  claim every at in 0..records.size { (result.0[at] is none) == (records[at].arrived is not none) }

  // The model sees exactly the random losses, and none of those met a full queue or an outage.
  claim every at in 0..records.size { (result.1[at] == :bad) == (result.0[at] == :random) }
  claim every at in 0..records.size {
    (result.0[at] == :random)
      == (records[at].arrived is none and not is_full[at] and not is_down[at])
  }

  causes =
    List.filled_by(records.size, at => cause(records[at].arrived is none, is_full[at], is_down[at]))
  states = List.filled_by(records.size, at => state(causes[at], is_full[at]))
  (causes, states)
}

table cause(is_lost: Bool, is_full: Bool, is_down: Bool) -> Loss? {
  false | _     | _     => none
  true  | true  | _     => :queue
  true  | false | true  => :outage
  true  | false | false => :random
}

fn state(loss: Loss?, is_full: Bool) -> State {
  if loss == :random { :bad } else if loss is none and not is_full { :good } else { :hidden }
}

fn queue_size(depth: F64?, rate: Rate?) -> QueueSize? {
  QueueSize.of(try ((try depth) * F64(try rate) / F64(microbits_per_byte)).round().to_int())
}

fn real_delay(floor: Int) -> Micros? {
  if 0 <= floor <= max_real_delay { floor } else { none }
}
