// The imitation link. It uses only integers, so that fates are the same on every machine, and it
// keeps no packets, so that each one costs constant work.

must not panic

import random
import ./profile { Chance, Profile, Rate, certain, max_queue }
import ./schedule { Schedule }
import ./trace { Micros, Packet, Record, max_time }

// The backlog is counted in millionths of a bit, so a rate in bits per second is exactly what
// drains in a microsecond, and no rounding error builds up.
pub const microbits_per_byte = 8_000_000
const max_backlog = max_queue * microbits_per_byte

type Backlog = Int where 0 <= it <= max_backlog

// The packets draw from stream 0, and the outages from those above it.
const stall_stream = -1

pub type Loss = queue | outage | random
pub type Fate = arrived(Micros) | lost(Loss)

pub fn Fate.record_of(self, packet: Packet) -> Record {
  claim result.sent == packet.sent and result.size == packet.size
  claim if self is :arrived(time) { result.arrived == time } else { result.arrived is none }

  arrived: Micros? = if self is :arrived(time) { time } else { none }
  Record { sent: packet.sent, size: packet.size, arrived }
}

// Whether a link with this profile ever loses a packet for this reason.
pub fn inflicts(profile: Profile, cause: Loss) -> Bool {
  match cause {
    :queue => profile.rate is not none and profile.queue is not none
    :outage => profile.outage_every is not none and (profile.outage_length else 0) > 0
    :random => (profile.loss_start else 0) > 0 and profile.loss_end is not none
  }
}

pub fn has_stalls(profile: Profile) -> Bool {
  profile.stall_every is some(period) and 0 < (profile.stall_length else 0) < period
}

pub table Overrun | message: Str {
  time            | "a packet would arrive after 10^16 microseconds"
  backlog         | "the queue's size is unknown, and it would hold more than 500 GB"
}

pub type Link {
  profile: Profile,
  seed: Int,
  rng: random.Rng,
  stalls: Schedule?,
  is_in_burst: Bool = false,  // The two-state model's state.
  now: Micros = 0,            // When the last packet was sent.
  backlog: Backlog = 0,       // What the bottleneck still had to send at that time.
  last_arrival: Micros = 0,
}
  // The queue never holds more than its size.
  claim if @profile.queue is some(size) { @backlog <= size * microbits_per_byte }
  claim if @is_in_burst { inflicts(@profile, :random) }

  // It has exactly the profile's stalls, and none if they're unknown.
  claim if @stalls is some(stalls) {
    @profile.stall_every == stalls.period and @profile.stall_length == stalls.length
  } else {
    not has_stalls(@profile)
  }

// The link leaves out any condition that the profile doesn't know every part of. One of its stalls
// begins at `stall_at`, or else where the seed chooses.
pub fn Link.new(profile: Profile, seed: Int, stall_at: Micros? = none) -> Link uses nothing {
  claim result.profile == profile and result.backlog == 0 and result.last_arrival == 0
  claim if result.stalls is some(stalls) and stall_at is some(time) { stalls.start == time }

  Link { profile, seed, rng: random.new(seed), stalls: schedule_of(profile, seed, stall_at) }
}

fn schedule_of(profile: Profile, seed: Int, stall_at: Micros?) -> Schedule? {
  if not has_stalls(profile) { return none }

  var rng = random.stream(seed, stall_stream)
  period = try profile.stall_every
  Schedule {
    start: stall_at else scale(rng.next(), period),
    period,
    length: try profile.stall_length,
  }
}

pub fn Link.send(edit self, packet: Packet) -> Fate uses nothing {
  require packet.sent >= @now

  // The work is constant. `never panics` rules out recursion, and link.tests rules out loops.
  claim terminates
  claim never panics
  claim never allocates
  claim random.Rng.next.calls.size <= 5 and random.stream.calls.size <= 1

  claim @profile == old @profile and @stalls == old @stalls and @now == packet.sent

  // A lost packet takes no room in the queue, and a delivered one takes exactly its size.
  spec ahead = (old self).backlog_at(packet.sent)
  claim if succeeds {
    is_queued = result is :arrived(_) and @profile.rate is not none
    @backlog == ahead + if is_queued { packet.size * microbits_per_byte } else { 0 }
  }

  // So no later packet waits longer, or finds less room, because of one that was lost.
  claim if succeeds and result is :lost(_) {
    every later in packet.sent..=max_time { @backlog_at(later) == (old self).backlog_at(later) }
  }

  // No packet arrives before the bottleneck could have sent it, and all that was ahead of it.
  claim if succeeds and result is :arrived(time) and @profile.rate is some(rate) {
    (time - (@profile.delay else 0) - packet.sent) * rate
      >= ahead + packet.size * microbits_per_byte
  }

  // Nothing leaves the bottleneck during a stall. A packet leaves once it has had just the working
  // time that the queue needs, so its last microsecond there is outside any stall.
  claim if succeeds and result is :arrived(_) and @stalls is some(stalls) {
    leaves = @departure()
    if @profile.rate is some(rate) {
      not stalls.is_stalled(leaves - 1)
        and @time_sending(leaves) == (ahead + packet.size * microbits_per_byte).ceil_div(rate)
    } else {
      not stalls.is_stalled(leaves) and @time_sending(leaves) == 0
    }
  }

  // No packet arrives sooner than the link's delay allows.
  claim if succeeds and result is :arrived(time) { time >= packet.sent + (@profile.delay else 0) }

  // Outside an outage, a packet is lost to the queue exactly when it doesn't fit, and so a loss
  // that's called random is never one of those.
  claim if succeeds and result is not :lost(:outage) {
    (result is :lost(:queue)) == (old self).would_overflow(packet)
  }

  // A kind of loss that `fit` reports as left out never happens.
  claim if succeeds and result is :lost(cause) { inflicts(@profile, cause) }

  // What's unknown is never inflicted.
  claim if succeeds and result is :lost(cause) {
    match cause {
      :queue => @profile.rate is not none and @profile.queue is not none
      :outage => @profile.outage_every is not none and @profile.outage_length is not none
      :random => @profile.loss_start is not none and @profile.loss_end is not none
    }
  }

  // Nor is any delay that the profile doesn't give. A packet that isn't held back arrives with its
  // own jitter, or with the one before it.
  claim if succeeds {
    if result is :arrived(time) {
      soonest = @soonest_arrival()
      hold = if (@profile.reorder else 0) > 0 { @profile.reorder_delay else 0 } else { 0 }
      max(soonest, old @last_arrival) <= @last_arrival
        and @last_arrival <= max(soonest + (@profile.jitter else 0), old @last_arrival)
        and (time == @last_arrival or time == @last_arrival + hold)
    } else {
      @last_arrival == old @last_arrival
    }
  }

  // A packet is refused only if it could arrive too late, or would overfill a queue of unknown
  // size.
  claim if fails Overrun.time {
    latest = @soonest_arrival() + (@profile.jitter else 0)
    max(latest, old @last_arrival) + (@profile.reorder_delay else 0) > max_time
  }

  claim if fails Overrun.backlog {
    @profile.queue is none and ahead + packet.size * microbits_per_byte > max_backlog
  }

  claim if @profile == Profile {} and (old @last_arrival) <= packet.sent {
    succeeds and result == :arrived(packet.sent)
  }

  // Every packet takes the same draws whatever its fate, so changing one of a profile's conditions
  // leaves the luck of the others as it was.
  jitter = scale(@rng.next(), (@profile.jitter else 0) + 1)
  is_held = happens(@rng.next(), @profile.reorder else 0)
  @is_in_burst = next_is_in_burst(@profile, @is_in_burst, @rng.next())

  @drain_until(packet.sent)
  prove every later in packet.sent..=max_time {
    @backlog_at(later) == (old self).backlog_at(later)
  } by {
    if @stalls is some(stalls) { schedule.clock_never_goes_back(stalls, packet.sent, later) }
  }

  if is_down(@profile, @seed, packet.sent) { return :lost(:outage) }
  if not @has_room_for(packet) { return :lost(:queue) }
  if @is_in_burst { return :lost(:random) }

  work = @enqueue(packet)
  leaves = Micros.of(finish(@stalls, packet.sent, work)) else fail Overrun.time
  time = leaves + (@profile.delay else 0) + jitter
  @last_arrival = Micros.of(max(time, @last_arrival)) else fail Overrun.time
  hold = if is_held { @profile.reorder_delay else 0 } else { 0 }
  :arrived(Micros.of(@last_arrival + hold) else fail Overrun.time)
}

// What the bottleneck will still have to send at a later time, if no more packets come.
spec fn Link.backlog_at(self, time: Int) -> Int {
  max(@backlog - (@profile.rate else 0) * @time_sending(time), 0)
}

// How long the bottleneck isn't stalled for, from now until a later time.
spec fn Link.time_sending(self, time: Int) -> Int {
  if @stalls is some(stalls) { stalls.clock(time) - stalls.clock(@now) } else { time - @now }
}

// When the last byte in the queue will leave the bottleneck.
spec fn Link.departure(self) -> Int {
  work = if @profile.rate is some(rate) { @backlog.ceil_div(rate) } else { 0 }
  if @stalls is some(stalls) { stalls.finish(@now, work) } else { @now + work }
}

// When the last byte in the queue would arrive, with no jitter or reordering.
spec fn Link.soonest_arrival(self) -> Int { @departure() + (@profile.delay else 0) }

spec fn Link.would_overflow(self, packet: Packet) -> Bool {
  size = @profile.queue else return false
  @profile.rate is not none
    and @backlog_at(packet.sent) + packet.size * microbits_per_byte > size * microbits_per_byte
}

fn next_is_in_burst(profile: Profile, is_in_burst: Bool, bits: u64) -> Bool {
  start = profile.loss_start else return false
  end = profile.loss_end else return false
  if is_in_burst { not happens(bits, end) } else { happens(bits, start) }
}

// Time is cut into periods, and each has one outage, at a random place in it. That depends only on
// the seed and the period's number, so a long pause needs no catching up.
fn is_down(profile: Profile, seed: Int, time: Micros) -> Bool {
  period = profile.outage_every else return false
  mean = profile.outage_length else return false
  if mean >= period { return true }

  var rng = random.stream(seed, 1 + time / period)
  spread = min(mean / 2, period - mean)
  length = mean - spread + scale(rng.next(), 2 * spread + 1)
  start = scale(rng.next(), period - length + 1)
  start <= time % period < start + length
}

fn Link.drain_until(edit self, time: Micros) {
  require time >= @now

  if @profile.rate is some(rate) {
    elapsed = if @stalls is some(stalls) { stalls.working_time(@now, time) } else { time - @now }
    @backlog = drained(@backlog, rate, elapsed)
  }

  @now = time
}

fn finish(stalls: Schedule?, from: Micros, work: Backlog) -> i128 {
  if stalls is some(known) { known.finish(from, work) } else { from + work }
}

fn drained(backlog: Backlog, rate: Rate, elapsed: Micros) -> Backlog {
  claim result == max(backlog - rate * elapsed, 0)

  // The test comes first because the product could overflow after a long pause.
  if elapsed > backlog / rate { 0 } else { backlog - rate * elapsed }
}

fn Link.has_room_for(self, packet: Packet) -> Bool {
  size = @profile.queue else return true
  @profile.rate is none or @backlog + packet.size * microbits_per_byte <= size * microbits_per_byte
}

// Returns how long the packet takes to get through the bottleneck, besides any stalls.
fn Link.enqueue(edit self, packet: Packet) -> Backlog {
  proved require @has_room_for(packet)

  rate = @profile.rate else return 0
  @backlog = Backlog.of(@backlog + packet.size * microbits_per_byte) else fail Overrun.backlog
  @backlog.ceil_div(rate)
}

fn happens(bits: u64, chance: Chance) -> Bool { scale(bits, certain) < chance }

// Turns 64 random bits into a number below `limit`. Unlike `Rng.below`, it never draws again.
fn scale(bits: u64, limit: Int) -> Int {
  require limit >= 1
  claim 0 <= result < limit

  Int(bits.mul_high(u64(limit)))
}
