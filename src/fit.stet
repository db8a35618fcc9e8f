// Fits a profile to a trace.

part proofs/fit

import ./arrivals { Edges }
import ./bursts { State, steps_between }
import ./drift { Drift }
import ./link { Loss }
import ./outages
import ./overflow { queue_size }
import ./own_timing
import ./profile { Profile, is_share }
import ./reordering
import ./stalls { Stalls }
import ./stretch { Stretch }
import ./trace { Micros, Record, all_arrived, count_arrived, count_lost, second }

// A base delay that's negative or longer than this means that the two clocks were set differently.
const max_real_delay = 60 * second

pub data Diagnosis {
  profile: Profile,
  // Why each of the stretch's packets was lost. It's empty if nothing arrived.
  causes: List<Loss?>,
  drift: Drift,  // Between the two clocks. The profile leaves it out.
  stalls: Stalls,
  overtaken: Size = 0,  // How many of its packets a later one passed.
}

// What the rest of a trace says about a stretch.
pub data Hints {
  drift: Drift? = none,      // The whole trace's.
  hides_base: Bool = false,  // Whether it has a queue of unknown length throughout.
  edges: Edges = Edges {},
  is_full: [Bool] = [],  // Whether each record met a full queue. It may be empty.
}

fn Hints.added_to(self, is_full: [Bool]) -> List<Bool> {
  claim result.size == is_full.size
  claim every at in 0..is_full.size { result[at] == (is_full[at] or @is_full.get(at) == true) }

  List.filled_by(is_full.size, at => is_full[at] or @is_full.get(at) == true)
}

// Describes the chosen stretch. The other records are its context, which context.stet picks out.
pub fn diagnose(
  records: [Record],
  chosen: Stretch = Stretch {},
  hints: Hints = Hints {},
) -> Diagnosis uses nothing {
  require records.is_sorted_by(record => record.sent)

  // Whatever the trace, its profile can be saved and loaded again, unchanged.
  claim profile.decode(profile.encode(result.profile)) == result.profile by {
    profile.reads_back(result.profile)
  }

  // Each loss has one cause. That's the queue whenever the packet was found to have met a full one,
  // as is any that needed more room than every delivered packet had.
  spec overtaking = reordering.lateness(records)
  spec offset = chosen.bounds(records).0
  spec own = chosen.of(records)
  claim result.is_about(own)
  claim result.causes.size
    == if records.all(record => record.arrived is none) { 0 } else { own.size }
  claim if stalls.timing_of(records, overtaking, hints.edges) is some(timing) {
    is_full = hints.added_to(overflow.find(records, timing, overtaking).is_full)
    (result.profile.rate == timing.rate
        or (own.size < records.size and result.profile.rate is none))
      and every at, loss in result.causes {
        (loss is none) == (own[at].arrived is not none)
          and (loss == :queue) == (own[at].arrived is none and is_full[offset + at])
          and if overflow.needed_more_than_any_delivery(records, timing, offset + at) {
            loss == :queue
          }
      }
  }

  // A loss that's too much for the queue that's saved is never counted as random too.
  claim if stalls.timing_of(records, overtaking, hints.edges) is some(timing)
      and result.profile.queue is some(bytes) {
    overflow.find(records, timing, overtaking).depth is some(depth)
      and queue_size(depth, timing.rate) == bytes
      and every at, loss in result.causes {
        if timing.passages[offset + at].queued > depth { loss != :random }
      }
  }

  // The queue that's saved has room for any packet that was delivered. None of those needed more
  // than its depth either, beyond the jitter and one packet.
  claim if result.profile.queue is some(bytes) {
    every record in records { record.arrived is none or record.size <= bytes }
  }

  claim if stalls.timing_of(records, overtaking, hints.edges) is some(timing)
      and overflow.find(records, timing, overtaking).depth is some(depth) {
    not overflow.is_plainly_exceeded(records, timing, depth)
  }

  // The chances of loss are counted from the random losses alone.
  claim if stalls.timing_of(records, overtaking, hints.edges) is some(timing) {
    is_full = hints.added_to(overflow.find(records, timing, overtaking).is_full)
    counts_only_random_losses(result, is_full[offset..offset + own.size])
  }

  // So a link whose losses are all explained is never given random ones.
  claim if not result.causes.has(:random) {
    (result.profile.loss_start else 0) == 0 and result.profile.loss_end is none
  }

  // What the stretch gives no evidence for is unknown.
  claim if own.all(record => record.arrived is none) { result.profile == Profile {} }
  claim if all_arrived(own) {
    result.profile.queue is none
      and result.profile.loss_end is none
      and result.profile.outage_every is none
      and result.profile.outage_length is none
  }

  claim if result.profile.rate is none { result.profile.queue is none }
  claim if count_arrived(own) < 4 { result.profile.rate is none }
  claim if count_arrived(own) < 2 { result.profile.jitter is none }
  claim if result.profile.delay is some(delay) { delay <= 60 * second }

  // An outage is a long run of losses, and is measured only if the stretch has both of its ends.
  claim every at, loss in result.causes {
    if loss == :outage { outages.is_in_long_silence(records, offset + at) }
  }

  claim if not outages.has_whole_outage(records, chosen) {
    result.profile.outage_every is none and result.profile.outage_length is none
  }

  // Stalls are inflicted only if a whole one was found.
  claim if result.stalls.count == 0 {
    result.profile.stall_every is none and result.profile.stall_length is none
  }

  // Reordering is inflicted only if it was seen, and ruled out only after 20 tries.
  claim if reordering.any_overtaken(records, offset, offset + own.size) {
    result.profile.reorder is some(ppm) and ppm > 0
  } else {
    result.profile.reorder_delay is none
      and is_share(result.profile.reorder, 0, reordering.count_close_arrivals(own))
  }

  // Random loss is ruled out only after 20 tries, and bursts are never said to last forever.
  claim if result.profile.loss_start == 0 { count_deliveries_in_a_row(own) >= 20 }
  claim result.profile.loss_end != 0

  (first, end) = chosen.bounds(records)
  lateness = reordering.lateness(records)
  timing = stalls.timing_of(records, lateness, hints.edges)
    else return Diagnosis { profile: Profile {}, causes: [], drift: Drift {}, stalls: Stalls {} }
  shown = own_timing.of(records, lateness, timing, chosen)
  stalled = stalls.measure(records, timing.halts, chosen)
  holds =
    reordering.estimate(records[first..end], timing.passages[first..end], lateness[first..end])
  queue = overflow.find(records, timing, lateness)
  met_full = hints.added_to(queue.is_full)
  downtime = outages.find(records, met_full, chosen)
  is_full = met_full[first..end]
  (causes, states) = explain(records[first..end], is_full, downtime.is_down[first..end])
  steps = bursts.count_steps(states)
  proof steps_are_pairs(causes, is_full, states)
  proof good_steps_are_deliveries(own, states)

  spec is_all_lost = own.all(record => record.arrived is none)
  prove if is_all_lost {
    every state in states { state != :good }
  }

  prove if is_all_lost {
    steps.good_to_good == 0 and steps.good_to_bad == 0 and steps.bad_to_good == 0
  }

  prove if is_all_lost {
    every late in lateness[first..end] { late == 0 }
  }

  prove if is_all_lost { reordering.count_close_arrivals(own) == 0 }

  // The clocks may have drifted before the stretch began.
  clocks = hints.drift else timing.drift
  delay: Micros? = if shown.floor is some(floor) and not hints.hides_base {
    start = records[first].sent
    real_delay(floor + timing.drift.at(start) - clocks.at(start))
  } else {
    none
  }

  shows_queue = causes.has(:queue) and not hints.hides_base
  fitted = Profile {
    delay,
    jitter: shown.jitter,
    rate: shown.rate,
    queue: if shows_queue { queue_size(queue.depth, shown.rate) } else { none },
    outage_every: downtime.period,
    outage_length: downtime.length,
    loss_start: steps.start_chance(),
    loss_end: steps.end_chance(),
    reorder: holds.chance,
    reorder_delay: holds.delay,
    stall_every: stalled.period,
    stall_length: stalled.length,
  }

  Diagnosis {
    profile: fitted,
    causes,
    drift: clocks,
    stalls: stalled,
    overtaken: reordering.count_overtaken(lateness[first..end]),
  }
}

// Counts the trace's losses whose cause the profile never inflicts, or that have no known cause.
pub fn Diagnosis.count_left_out(self, records: [Record]) -> Size {
  proved require @is_about(records)

  // If none is counted, then every loss has a cause that the imitation inflicts too.
  claim if result == 0 {
    every at, record in records {
      record.arrived is not none or (@causes[at] is some(kind) and link.inflicts(@profile, kind))
    }
  }

  if @causes.is_empty() { return count_lost(records) }
  @causes.count(loss => loss is some(kind) and not link.inflicts(@profile, kind))
}

pub spec fn Diagnosis.is_about(self, records: [Record]) -> Bool {
  (@causes.is_empty() or @causes.size == records.size)
    and every at, loss in @causes { (loss is none) == (records[at].arrived is not none) }
}

spec fn counts_only_random_losses(found: Diagnosis, is_full: [Bool]) -> Bool {
  if is_full.size != found.causes.size { return false }
  starts = count_pairs(found.causes, is_full, false, true)
  stays_clear = count_pairs(found.causes, is_full, false, false)
  ends = count_pairs(found.causes, is_full, true, false)
  goes_on = count_pairs(found.causes, is_full, true, true)

  Profile { loss_start, loss_end, .. } = found.profile
  is_share(loss_start, starts, stays_clear)
    and if ends == 0 { loss_end is none } else { is_share(loss_end, ends, goes_on) }
}

// Counts the pairs of packets in a row, by whether each was lost at random.
spec fn count_pairs(causes: [Loss?], is_full: [Bool], first_lost: Bool, second_lost: Bool) -> Int {
  require is_full.size == causes.size

  range_list(1, causes.size).count(
    at => shows(causes[at - 1], is_full[at - 1], first_lost)
      and shows(causes[at], is_full[at], second_lost)
  )
}

// A packet counts only if it was lost at random, or was delivered with room to spare.
spec fn shows(loss: Loss?, is_full: Bool, is_lost: Bool) -> Bool {
  if is_lost { loss == :random } else { loss is none and not is_full }
}

spec fn count_deliveries_in_a_row(records: [Record]) -> Int {
  range_list(1, records.size)
    .count(at => records[at - 1].arrived is not none and records[at].arrived is not none)
}

// Gives each loss one cause, and says what each packet shows of the two-state model.
fn explain(records: [Record], is_full: [Bool], is_down: [Bool]) -> (List<Loss?>, List<State>) {
  require is_full.size == records.size, is_down.size == records.size
  claim result.0.size == records.size and result.1.size == records.size
  claim every at in 0..records.size { (result.0[at] is none) == (records[at].arrived is not none) }

  claim every at in 0..records.size {
    (result.0[at] == :queue) == (records[at].arrived is none and is_full[at])
  }

  claim every at in 0..records.size {
    (result.1[at] == :good) == (result.0[at] is none and not is_full[at])
  }

  // The model sees exactly the random losses, and none of those met a full queue or an outage.
  claim every at in 0..records.size { (result.1[at] == :bad) == (result.0[at] == :random) }
  claim every at in 0..records.size {
    (result.0[at] == :random)
      == (records[at].arrived is none and not is_full[at] and not is_down[at])
  }

  causes =
    List.filled_by(records.size, at => cause(records[at].arrived is none, is_full[at], is_down[at]))
  states = List.filled_by(records.size, at => state(causes[at], is_full[at]))
  (causes, states)
}

table cause(is_lost: Bool, is_full: Bool, is_down: Bool) -> Loss? {
  false | _     | _     => none
  true  | true  | _     => :queue
  true  | false | true  => :outage
  true  | false | false => :random
}

fn state(loss: Loss?, is_full: Bool) -> State {
  if loss == :random { :bad } else if loss is none and not is_full { :good } else { :hidden }
}

fn real_delay(floor: Int) -> Micros? {
  if 0 <= floor <= max_real_delay { floor } else { none }
}
