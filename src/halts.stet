// Finds the halts in a trace's arrivals after which the packets catch up.
//
// We replay the deliveries, and watch each one's *excess* delay. A halt makes that jump. If it was
// a stall, the excess then falls again as fast as the link has time to spare, and if it was a step
// in the delay, it stays. Only nearby packets are compared, so a rough timing is enough.
import ./bottleneck { Timing, micros_per_byte, rounded }
import ./quantile { Ranking }
import ./reordering
import ./trace { Micros, Record }

const min_length = 100_000.0
const min_delayed = 3

const history = 32         // How many deliveries show the usual excess before a halt.
const min_recovery = 0.02  // A link that's catching up uses at least this share of its spare time.

// Jitter can shuffle packets that catch up together. One that's this late was held back instead.
const max_shuffle = 50_000

const min_block_time = 500_000

pub data Halt {
  first: Size,  // The first and the last of the records that it delayed.
  last: Size,
  start: Int,      // On the sender's clock, as it would be at the bottleneck.
  length: Micros,  // The most that it delayed any packet.
  is_measured: Bool,
}

// All that the search goes by. Its amounts are in microseconds.
data Scene {
  records: [Record],
  lateness: [Micros],
  timing: read Timing,
  per_byte: F64,
  noise: F64,
  hold: F64?,
}

// Returns how far jitter may spread the delays. The fitted jitter takes in steps and congestion
// too, so it counts for no more than 4 times the spread in a typical block of the trace.
pub fn noise_in(records: [Record], lateness: [Micros], timing: Timing) -> Int {
  var spreads = List<Int>(), count = 0, from = 0, low = 0.0, high = 0.0
  for at, record in records {
    if record.arrived is none or lateness[at] > 0 { continue }
    excess = timing.passages[at].excess
    if count == 0 { (from, low, high) = (record.sent, excess, excess) }
    (count, low, high) = (count + 1, min(low, excess), max(high, excess))
    if count >= history and record.sent - from >= min_block_time {
      spreads.push(rounded(high - low))
      count = 0
    }
  }

  jitter = timing.jitter else 0
  min(jitter, 4 * (Ranking.new(spreads).at(50) else jitter))
}

pub fn find(records: [Record], lateness: [Micros], timing: Timing, noise: Int) -> List<Halt> {
  require lateness.size == records.size

  scene = Scene {
    records,
    lateness,
    timing,
    per_byte: micros_per_byte(timing.rate),
    noise: F64(noise),
    hold: reordering.usual_hold(records, timing.passages, lateness).map(hold => F64(hold)),
  }

  deepest = scene.deepest_queue()
  var halts = List<Halt>(), replay = Replay {}, followed_to = 0
  var recent = [F64.infinity(); history], seen = 0, previous = 0.0, previous_delay = 0.0
  for at, record in records {
    wait = replay.wait_at(record.sent)
    with_losses = replay.with_losses
    excess = replay.add(scene, at) else continue

    // Packets that were lost further on leave a gap too, as far as the queue had room for them.
    explained = max(min(with_losses, deepest) - wait, 0.0)
    if at >= followed_to and excess - previous - explained >= min_length {
      base = if seen == 0 { 0.0 } else { max(recent.min() else never, previous - scene.noise) }
      course = scene.follow(at, replay, base, peak: excess - base, previous_delay)
      followed_to = course.next
      if scene.judge(course, start: record.sent + rounded(wait), is_first: seen == 0)
          is some(halt) {
        halts.push(halt)
      }
    }

    if lateness[at] == 0 and not scene.is_hold(at, excess - previous) {
      (previous, previous_delay) = (excess, excess + replay.backlog)
      recent[seen % history] = excess
      seen += 1
    }
  }

  halts
}

fn Scene.deepest_queue(self) -> F64 {
  var deepest = 0.0
  for at, record in @records {
    if record.arrived is not none { deepest = max(deepest, @timing.passages[at].queued) }
  }

  deepest
}

// Nothing overtakes a held packet if those behind it are stalled or lost.
fn Scene.is_hold(self, at: Size, excess: F64) -> Bool {
  hold = @hold else return false
  (excess + F64(@lateness[at]) - hold).abs() <= min(2.0 * @noise + 1.0, hold / 4.0)
}

data Replay {
  now: Micros = 0,
  backlog: F64 = 0.0,
  with_losses: F64 = 0.0,  // The backlog, had the losses since the last delivery taken room.
  idle: F64 = 0.0,         // How long the bottleneck has had nothing to send.
}

// Moves on to this time, and returns how long a packet would then wait.
fn Replay.wait_at(edit self, time: Micros) -> F64 {
  elapsed = F64(time - @now)
  @idle += max(elapsed - @backlog, 0.0)
  (@now, @backlog) = (time, max(@backlog - elapsed, 0.0))
  @with_losses = max(@with_losses - elapsed, 0.0)
  @backlog
}

// Returns the packet's excess, or none if it was lost or held back.
fn Replay.add(edit self, scene: Scene, at: Size) -> F64? {
  record = scene.records[at]
  service = F64(record.size) * scene.per_byte
  @with_losses += service
  delay = F64((try scene.timing.drift.delay_of(record)) - scene.lateness[at] - scene.timing.floor)

  // No packet queued for longer than its delay, which keeps a rate's error from adding up.
  @backlog = min(@backlog + service, max(delay, service))
  @with_losses = @backlog
  if scene.lateness[at] >= max_shuffle { none } else { delay - @backlog }
}

type Ending = caught_up | settled | next_halt | end_of_trace

// What followed a jump in the excess. Its levels are counted from the usual excess before the jump.
data Course {
  first: Size,
  last: Size,
  next: Size,  // The record at which it ended.
  ending: Ending = :end_of_trace,
  peak: F64,
  level: F64,        // What the excess had fallen to, when it last fell by more than noise.
  spare: F64 = 0.0,  // How much time the bottleneck has had to spare since then.
  delayed: Size,
  is_back: Bool = false,  // Whether some packet's whole delay was no more than before the jump.
}

// It stops at the next jump, so no packet is followed twice.
fn Scene.follow(
  self,
  first: Size,
  from: Replay,
  base: F64,
  peak: F64,
  delay_before: F64,
) -> Course {
  var replay = Replay { ..from, idle: 0.0 }, previous = peak, idle_at_level = 0.0
  var course = Course { first, last: first, next: @records.size, peak, level: peak, delayed: 0 }
  var delayed = if @is_hold(first, peak) { 0 } else { 1 }
  course.delayed = delayed
  for at in first + 1..@records.size {
    _ = replay.wait_at(@records[at].sent)
    excess = (replay.add(self, at) else continue) - base
    if excess - previous >= min_length
        or (delayed == 0 and excess > peak and not @is_hold(at, excess)) {
      return Course { ..course, next: at, ending: :next_halt, last: at - 1, delayed }
    }

    if excess <= @noise {
      return Course { ..course, next: at, ending: :caught_up, last: at - 1, delayed }
    }

    course.spare = replay.idle - idle_at_level
    if course.level - excess > max(min_recovery * min(course.spare, peak), @noise) {
      course = Course { ..course, last: at - 1, level: excess, spare: 0.0, delayed }
      idle_at_level = replay.idle
    } else if course.spare >= peak / 2.0 {
      return Course { ..course, next: at, ending: :settled }
    }

    if excess + base + replay.backlog <= delay_before + @noise { course.is_back = true }
    if not @is_hold(at, excess) { delayed += 1 }
    previous = excess
  }

  Course { ..course, last: @records.size - 1, delayed }
}

// Returns none unless it was a stall.
fn Scene.judge(self, course: Course, start: Int, is_first: Bool) -> Halt? {
  // Any delay that's left once it has settled is a lasting step.
  step = if course.ending is :settled { course.level } else { 0.0 }
  length = course.peak - step
  if step > length { return none }
  if length < max(min_length, @noise) + @noise or course.delayed < min_delayed { return none }

  is_cut_off = course.ending is :next_halt | :end_of_trace
  if is_cut_off and min_recovery * course.spare > @noise { return none }

  has_end = F64((try @records.last()).sent - start) >= length
    and (course.ending is not :end_of_trace or course.is_back or course.level < course.peak)
  Halt {
    first: course.first,
    last: course.last,
    start,
    length: try Micros.of(rounded(length)),
    is_measured: has_end and not is_first,
  }
}
