// Finds the halts in a trace's arrivals after which the packets catch up.
//
// We replay the deliveries, and watch each one's *excess* delay. A halt makes that jump. If it was
// a stall, the excess then falls again as fast as the link has time to spare, and if it was a step
// in the delay, it stays. Only nearby packets are compared, so a rough timing is enough.
import ./arrivals { Arrivals }
import ./backlog { Backlog }
import ./halts { Halt }
import ./profile { Rate }
import ./quantile { Ranking }
import ./reordering
import ./timing { Timing }
import ./trace { Micros, Record, count_lost }
import ./units { micros_per_byte, rounded }

// Packets that are lost behind the bottleneck leave a gap in the arrivals too. It's no stall, but
// it still shows that the others were waiting.
pub table Search | shortest: Int | allows_for_losses: Bool {
  stalls         | 100_000       | true
  suspects       | 98_000        | true  // For when the noise is a guess, and may really be none.
  any_wait       | 5000          | false
}

const min_delayed = 3

const history = 32         // How many deliveries show the usual excess before a halt.
const min_recovery = 0.02  // A link that's catching up uses at least this share of its spare time.

// Jitter can shuffle packets that catch up together. One that's this late was held back instead.
const max_shuffle = 50_000

const min_block_time = 500_000

// All that the search goes by. Its amounts are in microseconds.
data Scene {
  records: [Record],
  lateness: [Micros],
  timing: read Timing,
  per_byte: F64,
  noise: F64,
  shortest: F64,
  hold: F64?,
}

// Returns how far jitter may spread the delays. The fitted jitter takes in steps and congestion
// too, so it counts for no more than 4 times the spread in a typical block of the trace.
pub fn noise_in(arrivals: Arrivals, timing: Timing) -> Int {
  Arrivals { records, lateness, .. } = arrivals
  var spreads = List<Int>(), count = 0, from = 0, low = 0.0, high = 0.0
  for at, record in records {
    if not arrivals.is_undisturbed(at) { continue }
    excess = timing.passages[at].excess
    if count == 0 { (from, low, high) = (record.sent, excess, excess) }
    (count, low, high) = (count + 1, min(low, excess), max(high, excess))
    if count >= history and record.sent - from >= min_block_time {
      spreads.push(rounded(high - low))
      count = 0
    }
  }

  // If most packets are overtaken, then the holds are part of the usual spread too.
  jitter = timing.jitter else 0
  if 2 * reordering.count_overtaken(lateness) > records.size - count_lost(records) {
    return jitter + (reordering.usual_hold(records, timing.passages, lateness) else 0)
  }

  min(jitter, 4 * (Ranking.new(spreads).at(50) else jitter))
}

// `rate` may stand in for the timing's own.
pub fn find(
  arrivals: Arrivals,
  timing: Timing,
  rate: Rate?,
  noise: Int,
  search: Search,
) -> List<Halt> {
  Arrivals { records, lateness, .. } = arrivals
  scene = Scene {
    records,
    lateness,
    timing,
    per_byte: micros_per_byte(rate),
    noise: F64(noise),
    shortest: F64(max(search.shortest, noise)),
    hold: reordering.usual_hold(records, timing.passages, lateness).map(hold => F64(hold)),
  }

  deepest = if search.allows_for_losses { scene.deepest_queue() } else { 0.0 }
  var replay = Replay {
    backlog: Backlog { now: records[0].sent, wait: F64(timing.edges.first_wait) },
  }

  var halts = List<Halt>(), followed_to = 0, frozen_to = 0
  var recent = [F64.infinity(); history]
  var seen = 0
  var previous = scene.least_excess()
  var previous_delay = 0.0
  for at, record in records {
    wait = replay.wait_at(record.sent)
    with_losses = replay.with_losses.wait
    var excess = replay.add(scene, at) else continue

    // Lost packets explain a gap only as far as the queue had room for them.
    explained = max(min(with_losses, deepest) - wait, 0.0)
    if at >= followed_to and excess - previous - explained >= scene.shortest {
      base = if seen == 0 { previous } else { max(recent.min() else never, previous - scene.noise) }
      course = scene.follow(at, replay, base, peak: excess - base, previous_delay)
      followed_to = course.next
      if scene.judge(course, start: record.sent + rounded(wait), is_first: seen == 0)
          is some(halt) {
        halts.push(halt)
        if halt.is_at_bottleneck {
          replay.stall(F64(halt.length))
          excess -= F64(halt.length)
        } else if course.ending is :caught_up {
          frozen_to = course.next
        }
      }
    }

    if at >= frozen_to and lateness[at] == 0 and not scene.is_hold(at, excess - previous) {
      (previous, previous_delay) = (excess, excess + replay.backlog.wait)
      recent[seen % history] = excess
      seen += 1
    }
  }

  halts
}

fn Scene.deepest_queue(self) -> F64 {
  var deepest = 0.0
  for at, record in @records {
    if record.arrived is not none { deepest = max(deepest, @timing.passages[at].queued) }
  }

  deepest
}

// The excess that a first packet is compared with. A rate that's too low drags the floor down, so
// this leaves out all queueing.
fn Scene.least_excess(self) -> F64 {
  var least = F64.infinity()
  for record in @records {
    delay = @timing.drift.delay_of(record) else continue
    least = min(least, F64(delay - @timing.floor) - F64(record.size) * @per_byte)
  }

  least
}

// Nothing overtakes a held packet if those behind it are stalled or lost.
fn Scene.is_hold(self, at: Size, excess: F64) -> Bool {
  hold = @hold else return false
  (excess + F64(@lateness[at]) - hold).abs() <= min(2.0 * @noise + 1.0, hold / 4.0)
}

// Only deliveries take room. The stalls aren't known yet, so each is added as it's found.
data Replay {
  backlog: Backlog,
  // The backlog, had the losses since the last delivery taken room.
  with_losses: Backlog = Backlog {},
  idle: F64 = 0.0,  // How long the bottleneck has had nothing to send.
}

// Moves on to this time, and returns how long a packet would then wait.
fn Replay.wait_at(edit self, time: Micros) -> F64 {
  @idle += @backlog.idle_before(time)
  @backlog.drain_to(time)
  @with_losses.drain_to(time)
  @backlog.wait
}

fn Replay.stall(edit self, length: F64) {
  @backlog.add(length)
  @with_losses = @backlog
}

// Returns the packet's excess, or none if it was lost or held back.
fn Replay.add(edit self, scene: Scene, at: Size) -> F64? {
  record = scene.records[at]
  service = F64(record.size) * scene.per_byte
  @with_losses.add(service)
  delay = F64((try scene.timing.drift.delay_of(record)) - scene.lateness[at] - scene.timing.floor)

  // No packet queued for longer than its delay, which keeps a rate's error from adding up.
  @backlog.add_within(service, max(delay, service))
  @with_losses = @backlog
  if scene.lateness[at] >= max_shuffle { none } else { delay - @backlog.wait }
}

type Ending = caught_up | settled | undone | next_halt | end_of_trace

// What followed a jump in the excess. Its levels are counted from the usual excess before the jump.
data Course {
  first: Size,
  last: Size,
  next: Size,  // The record at which it ended.
  ending: Ending = :end_of_trace,
  peak: F64,
  level: F64,        // What the excess had fallen to, when it last fell by more than noise.
  spare: F64 = 0.0,  // How much time the bottleneck has had to spare since then.
  delayed: Size,
  due: F64 = 0.0,  // How long the bottleneck needs for the other packets that were due in the halt.
  least: F64,  // The longest stall at the bottleneck that none of those arrived too soon for.
  is_back: Bool = false,  // Whether some packet's whole delay was no more than before the jump.
}

// It stops at the next jump, so no packet is followed twice.
fn Scene.follow(
  self,
  first: Size,
  from: Replay,
  base: F64,
  peak: F64,
  delay_before: F64,
) -> Course {
  var replay = Replay { ..from, idle: 0.0 }, previous = peak, idle_at_level = 0.0, idle_before = 0.0
  var course = Course {
    first,
    last: first,
    next: @records.size,
    peak,
    level: peak,
    least: peak,
    delayed: 0,
  }

  var delayed = if @is_hold(first, peak) { 0 } else { 1 }
  course.delayed = delayed
  for at in first + 1..@records.size {
    _ = replay.wait_at(@records[at].sent)
    excess = (replay.add(self, at) else continue) - base
    if excess - previous >= @shortest
        or (delayed == 0 and excess > peak and not @is_hold(at, excess)) {
      return Course { ..course, next: at, ending: :next_halt, last: at - 1, delayed }
    }

    if replay.idle + course.due < peak {
      course.due += F64(@records[at].size) * @per_byte
      course.least = min(course.least, excess + replay.idle)
    } else if @is_at_bottleneck(course)
        and previous - excess - (replay.idle - idle_before) > peak / 2.0 + @noise {
      // No bottleneck could make up so much at once, so it was a step that has ended.
      return Course { ..course, next: at, ending: :undone }
    }

    if excess <= @noise and (replay.idle >= course.least or not @is_at_bottleneck(course)) {
      return Course { ..course, next: at, ending: :caught_up, last: at - 1, delayed }
    }

    // If it was catching up when the deliveries stopped, a delay much later is a new halt's.
    course.spare = replay.idle - idle_at_level
    if course.level < peak and replay.idle - idle_before >= peak and excess >= @shortest {
      return Course { ..course, next: at, ending: :caught_up, last: at - 1, delayed }
    }

    if course.level - excess > max(min_recovery * min(course.spare, peak), @noise) {
      course = Course { ..course, last: at - 1, level: excess, spare: 0.0, delayed }
      idle_at_level = replay.idle
    } else if course.spare >= peak / 2.0 {
      return Course { ..course, next: at, ending: :settled }
    }

    if excess + base + replay.backlog.wait <= delay_before + @noise { course.is_back = true }
    if excess > @noise and not @is_hold(at, excess) { delayed += 1 }
    (previous, idle_before) = (excess, replay.idle)
  }

  Course { ..course, last: @records.size - 1, delayed }
}

// After a freeze behind the bottleneck, packets come much sooner than its rate allows.
fn Scene.is_at_bottleneck(self, course: Course) -> Bool {
  @per_byte > 0.0 and course.peak - course.least <= course.due / 2.0 + @noise
}

// A queue of one or two packets delays too few for a stall to be counted. But it still explains the
// losses, if they end just as the halt does.
fn Scene.is_overflowing(self, course: Course, end: Int) -> Bool {
  drained = F64(@records[course.first].size) * @per_byte + @noise
  lost = @records[course.first..course.next].filter(record => record.arrived is none)
  course.delayed > 0
    and lost.size >= min_delayed
    and lost.all(record => F64(record.sent - end) <= drained)
}

// Returns none unless it was a stall.
fn Scene.judge(self, course: Course, start: Int, is_first: Bool) -> Halt? {
  // Any delay that's left once it has settled is a lasting step.
  step = if course.ending is :settled { course.level } else { 0.0 }
  is_at_bottleneck = @is_at_bottleneck(course)
  length = (if is_at_bottleneck { course.least } else { course.peak }) - step
  if step > length or course.ending is :undone { return none }
  if length < @shortest + @noise { return none }

  end = start + rounded(length * (1.0 - @timing.drift.slope))
  is_stall = course.delayed >= min_delayed
  if not is_stall and not @is_overflowing(course, end) { return none }

  is_cut_off = course.ending is :next_halt | :end_of_trace
  if is_cut_off and min_recovery * course.spare > @noise { return none }

  has_end = F64((try @records.last()).sent - start) >= length
    and (course.ending is not :end_of_trace or course.is_back or course.level < 0.9 * course.peak)
  Halt {
    first: course.first,
    last: course.last,
    start,
    end,
    is_at_bottleneck,
    length: try Micros.of(rounded(length)),
    is_measured: is_stall and has_end and not is_first,
  }
}
