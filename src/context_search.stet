// Chooses a stretch's context.
//
// The link may be a different one outside the stretch, so the context is no wider than it has to
// be. It goes back to where the queue was empty, if a replay from there suits the stretch. If none
// does, the stretch may begin with a standing queue, which hides its base delay.
import ./arrivals { Arrivals, Edges }
import ./base_delay { last_idle, least_base }
import ./context { Context }
import ./margins { Ending }
import ./pace
import ./standing
import ./stretch { Stretch }
import ./tail
import ./timing { Timing }
import ./trace { count_lost }
import ./units { micros_per_byte }

// With fewer, a stretch suits a timing of its own so well that it can't speak against another.
const min_deliveries = 20

pub fn around(arrivals: Arrivals, whole: Timing, chosen: Stretch) -> Context {
  claim result.start <= chosen.bounds(arrivals.records).0
    and chosen.bounds(arrivals.records).1 <= result.finish <= arrivals.records.size

  plan = Plan.new(arrivals, whole, chosen)
  var best = plan.fit_from(plan.start)
  least = plan.least_before() else return best
  is_settled = plan.widen(edit best, least)
  if is_settled { best } else { plan.with_standing_queue(best, least) }
}

// What every context that's tried has in common. Its positions are in the whole trace.
data Plan {
  arrivals: Arrivals,
  whole: read Timing,
  chosen: Stretch,
  first: Size,  // The stretch's first packet.
  start: Size,  // The narrowest context's.
  tail_start: Size,
  ending: Ending,
  has_few_deliveries: Bool,
}

fn Plan.new(arrivals: Arrivals, whole: Timing, chosen: Stretch) -> Plan {
  records = arrivals.records
  (first, end) = chosen.bounds(records)
  Plan {
    arrivals,
    whole,
    chosen,
    first,
    start: margins.lead_in(records, first, whole.halts),
    tail_start: tail.start(records[..end], first, whole.drift),
    ending: Ending.of(records, first, end, whole.halts),
    has_few_deliveries: end - first - count_lost(records[first..end]) < min_deliveries,
  }
}

fn Plan.fit_from(self, start: Size, edges: Edges = Edges {}) -> Context {
  claim result.start == start
    and (result.finish == @ending.finish or result.finish == @ending.early_finish)

  full = Context.new(@arrivals.records, start, @ending.finish, @chosen, edges)
  @without_tail(full) else full
}

// Fits it again without the tail's arrivals. Returns none unless they had spoiled it.
fn Plan.without_tail(self, full: Context) -> Context? {
  claim if result is some(cut) {
    cut.start == full.start and cut.finish == @ending.early_finish
  }

  if @tail_start <= full.start
      or not tail.may_have_spoiled(@arrivals.part(full.start, full.finish), full.timing) {
    return none
  }

  finish = @ending.early_finish
  edges = Edges { ..full.edges, tail_start: @tail_start - full.start }
  cut = Context.new(@arrivals.records, full.start, finish, @chosen, edges)
  if tail.has_spoiled(@arrivals.part(0, finish), @tail_start, full.timing, cut.timing) {
    cut
  } else {
    none
  }
}

// The least delay before the narrowest context, and the last packet that found the queue empty if
// that's the base delay. A context shows its base only if it goes back that far.
data Least { delay: Int, idle: Size }

// Returns none if nothing arrived before it.
fn Plan.least_before(self) -> Least? {
  delay = try least_base(@arrivals.records[..@start], @whole.drift, per_byte: 0.0)
  Least { delay, idle: last_idle(@arrivals.records, @start, @whole.drift, delay) }
}

// Where the queue was last empty depends on the base delay, so each of these is tried in turn.
type Base =
  | own  // The stretch's. It may include a queue that never emptied.
  | whole  // The trace's. It's wrong if the rate ever changes.
  | least  // The least delay before the stretch. It includes that packet's time at the bottleneck.
  | below_least  // The same without that time, supposing that the rate was the stretch's.

fn Plan.last_idle_by(self, base: Base, own: Timing, least: Least) -> Size {
  (records, clocks) = (@arrivals.records, @whole.drift)
  match base {
    :own => last_idle(records, @start, own.drift, own.floor)
    :whole => last_idle(records, @start, clocks, @whole.floor)
    :least => least.idle
    :below_least => {
      delay = least_base(records[..@start], clocks, micros_per_byte(own.rate)) else least.delay
      last_idle(records, @start, clocks, delay)
    }
  }
}

// Replaces `best` with each wider context that's better. Returns whether that settles its base
// delay.
fn Plan.widen(self, edit best: Context, least: Least) -> Bool {
  var tried = Set.of([@start])
  for base in Base.all {
    idle = @last_idle_by(base, best.timing, least)
    if tried.has(idle) or (best.shows_base(least.idle) and idle >= best.start) { continue }
    tried.add(idle)
    wider = @fit_from(margins.lead_in(@arrivals.records, idle, @whole.halts))
    match @judge(wider, best, least) {
      :better => best = wider
      :no_better => {}
      :not_needed => return true
    }
  }

  best.shows_base(least.idle)
}

type Verdict =
  | better
  | no_better
  | not_needed  // It shows that the narrowest context begins with an empty queue.

fn Plan.judge(self, wider: Context, best: Context, least: Least) -> Verdict {
  if wider.is_off_pace(@arrivals, @first)
      or not (@has_few_deliveries or wider.suits_as_well_as(best)) {
    return :no_better
  }

  if not wider.is_busy_at(@arrivals.records, @start) {
    return if wider.shows_base(least.idle) { :not_needed } else { :no_better }
  }

  // Once one context shows the base, a wider one has to show the same link all the way back.
  is_better = not best.shows_base(least.idle)
    or (wider.keeps_base
      and not pace.came_faster(@arrivals.part(0, @start), wider.start, wider.timing))
  if is_better { :better } else { :no_better }
}

// Any queue that the trace's own packets have kept standing was built at another rate. Returns
// `best` as it is if there's none.
fn Plan.with_standing_queue(self, take best: Context, least: Least) -> Context {
  finish = best.head_end()
  first_wait =
    standing.first_wait(@arrivals, @start, finish, @whole.drift, least.delay) else return best
  queued = @fit_from(@start, Edges { first_wait })
  if queued.timing.rate is not none
      and not queued.is_off_pace(@arrivals, @first)
      and queued.suits_as_well_as(best) {
    return Context { ..queued, hides_base: true }
  }

  hides_base =
    best.timing.rate is not none and best.timing.wanders(@arrivals.part(best.start, finish))
  Context { ..best, hides_base }
}
