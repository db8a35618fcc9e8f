// The imitation link. It uses only integers, so that fates are the same on every machine, and it
// keeps no packets, so that each one costs constant work.

must not panic

import random
import ./profile { Chance, Profile, Rate, certain, max_queue }
import ./trace { Micros, Packet, Record, max_time }

// The backlog is counted in millionths of a bit, so a rate in bits per second is exactly what
// drains in a microsecond, and no rounding error builds up.
pub const microbits_per_byte = 8_000_000
const max_backlog = max_queue * microbits_per_byte

type Backlog = Int where 0 <= it <= max_backlog

pub type Loss = queue | outage | random
pub type Fate = arrived(Micros) | lost(Loss)

pub fn Fate.record_of(self, packet: Packet) -> Record {
  claim result.sent == packet.sent and result.size == packet.size
  claim if self is :arrived(time) { result.arrived == time } else { result.arrived is none }

  arrived: Micros? = if self is :arrived(time) { time } else { none }
  Record { sent: packet.sent, size: packet.size, arrived }
}

// Whether a link with this profile ever loses a packet for this reason.
pub fn inflicts(profile: Profile, cause: Loss) -> Bool {
  match cause {
    :queue => profile.rate is not none and profile.queue is not none
    :outage => profile.outage_every is not none and (profile.outage_length else 0) > 0
    :random => (profile.loss_start else 0) > 0 and profile.loss_end is not none
  }
}

pub table Overrun | message: Str {
  time            | "a packet would arrive after 10^16 microseconds"
  backlog         | "the queue's size is unknown, and it would hold more than 500 GB"
}

pub type Link {
  profile: Profile,
  seed: Int,
  rng: random.Rng,
  is_in_burst: Bool = false,  // The two-state model's state.
  now: Micros = 0,            // When the last packet was sent.
  backlog: Backlog = 0,       // What the bottleneck still had to send at that time.
  last_arrival: Micros = 0,
}
  // The queue never holds more than its size.
  claim if @profile.queue is some(size) { @backlog <= size * microbits_per_byte }
  claim if @is_in_burst { inflicts(@profile, :random) }

// The link leaves out any condition that the profile doesn't know every part of.
pub fn Link.new(profile: Profile, seed: Int) -> Link uses nothing {
  claim result.profile == profile and result.backlog == 0 and result.last_arrival == 0

  Link { profile, seed, rng: random.new(seed) }
}

pub fn Link.send(edit self, packet: Packet) -> Fate uses nothing {
  require packet.sent >= @now

  // The work is constant. `never panics` rules out recursion, and link.tests rules out loops.
  claim terminates
  claim never panics
  claim never allocates
  claim random.Rng.next.calls.size <= 5 and random.stream.calls.size <= 1

  claim @profile == old @profile and @now == packet.sent

  // A lost packet takes no room in the queue, and a delivered one takes exactly its size.
  spec ahead = (old self).backlog_at(packet.sent)
  claim if succeeds {
    is_queued = result is :arrived(_) and @profile.rate is not none
    @backlog == ahead + if is_queued { packet.size * microbits_per_byte } else { 0 }
  }

  // So no later packet waits longer, or finds less room, because of one that was lost.
  claim if succeeds and result is :lost(_) {
    every later in packet.sent..=max_time { @backlog_at(later) == (old self).backlog_at(later) }
  }

  // No packet arrives before the bottleneck could have sent it, and all that was ahead of it.
  claim if succeeds and result is :arrived(time) and @profile.rate is some(rate) {
    (time - (@profile.delay else 0) - packet.sent) * rate
      >= ahead + packet.size * microbits_per_byte
  }

  // No packet arrives sooner than the link's delay allows.
  claim if succeeds and result is :arrived(time) { time >= packet.sent + (@profile.delay else 0) }

  // Outside an outage, a packet is lost to the queue exactly when it doesn't fit, and so a loss
  // that's called random is never one of those.
  claim if succeeds and result is not :lost(:outage) {
    (result is :lost(:queue)) == (old self).would_overflow(packet)
  }

  // A kind of loss that `fit` reports as left out never happens.
  claim if succeeds and result is :lost(cause) { inflicts(@profile, cause) }

  // What's unknown is never inflicted.
  claim if succeeds and result is :lost(cause) {
    match cause {
      :queue => @profile.rate is not none and @profile.queue is not none
      :outage => @profile.outage_every is not none and @profile.outage_length is not none
      :random => @profile.loss_start is not none and @profile.loss_end is not none
    }
  }

  // Nor is any delay that the profile doesn't give. A packet that isn't held back arrives with its
  // own jitter, or with the one before it.
  claim if succeeds {
    if result is :arrived(time) {
      soonest = @soonest_arrival()
      hold = if (@profile.reorder else 0) > 0 { @profile.reorder_delay else 0 } else { 0 }
      max(soonest, old @last_arrival) <= @last_arrival
        and @last_arrival <= max(soonest + (@profile.jitter else 0), old @last_arrival)
        and (time == @last_arrival or time == @last_arrival + hold)
    } else {
      @last_arrival == old @last_arrival
    }
  }

  // A packet is refused only if it could arrive too late, or would overfill a queue of unknown
  // size.
  claim if fails Overrun.time {
    latest = @soonest_arrival() + (@profile.jitter else 0)
    max(latest, old @last_arrival) + (@profile.reorder_delay else 0) > max_time
  }

  claim if fails Overrun.backlog {
    @profile.queue is none and ahead + packet.size * microbits_per_byte > max_backlog
  }

  claim if @profile == Profile {} and (old @last_arrival) <= packet.sent {
    succeeds and result == :arrived(packet.sent)
  }

  // Every packet takes the same draws whatever its fate, so changing one of a profile's conditions
  // leaves the luck of the others as it was.
  jitter = scale(@rng.next(), (@profile.jitter else 0) + 1)
  is_held = happens(@rng.next(), @profile.reorder else 0)
  @is_in_burst = next_is_in_burst(@profile, @is_in_burst, @rng.next())

  @drain_until(packet.sent)
  if is_down(@profile, @seed, packet.sent) { return :lost(:outage) }
  if not @has_room_for(packet) { return :lost(:queue) }
  if @is_in_burst { return :lost(:random) }

  time = packet.sent + @enqueue(packet) + (@profile.delay else 0) + jitter
  @last_arrival = Micros.of(max(time, @last_arrival)) else fail Overrun.time
  hold = if is_held { @profile.reorder_delay else 0 } else { 0 }
  :arrived(Micros.of(@last_arrival + hold) else fail Overrun.time)
}

// What the bottleneck will still have to send at a later time, if no more packets come.
spec fn Link.backlog_at(self, time: Int) -> Int {
  max(@backlog - (@profile.rate else 0) * (time - @now), 0)
}

// When the last byte in the queue would arrive, with no jitter or reordering.
spec fn Link.soonest_arrival(self) -> Int {
  wait = if @profile.rate is some(rate) { @backlog.ceil_div(rate) } else { 0 }
  @now + wait + (@profile.delay else 0)
}

spec fn Link.would_overflow(self, packet: Packet) -> Bool {
  size = @profile.queue else return false
  @profile.rate is not none
    and @backlog_at(packet.sent) + packet.size * microbits_per_byte > size * microbits_per_byte
}

fn next_is_in_burst(profile: Profile, is_in_burst: Bool, bits: u64) -> Bool {
  start = profile.loss_start else return false
  end = profile.loss_end else return false
  if is_in_burst { not happens(bits, end) } else { happens(bits, start) }
}

// Time is cut into periods, and each has one outage, at a random place in it. That depends only on
// the seed and the period's number, so a long pause needs no catching up.
fn is_down(profile: Profile, seed: Int, time: Micros) -> Bool {
  period = profile.outage_every else return false
  mean = profile.outage_length else return false
  if mean >= period { return true }

  var rng = random.stream(seed, 1 + time / period)  // The packets draw from stream 0.
  spread = min(mean / 2, period - mean)
  length = mean - spread + scale(rng.next(), 2 * spread + 1)
  start = scale(rng.next(), period - length + 1)
  start <= time % period < start + length
}

fn Link.drain_until(edit self, time: Micros) {
  require time >= @now

  if @profile.rate is some(rate) { @backlog = drained(@backlog, rate, time - @now) }
  @now = time
}

fn drained(backlog: Backlog, rate: Rate, elapsed: Micros) -> Backlog {
  claim result == max(backlog - rate * elapsed, 0)

  // The test comes first because the product could overflow after a long pause.
  if elapsed > backlog / rate { 0 } else { backlog - rate * elapsed }
}

fn Link.has_room_for(self, packet: Packet) -> Bool {
  size = @profile.queue else return true
  @profile.rate is none or @backlog + packet.size * microbits_per_byte <= size * microbits_per_byte
}

// Returns how long the packet takes to get through the bottleneck.
fn Link.enqueue(edit self, packet: Packet) -> Backlog {
  proved require @has_room_for(packet)

  rate = @profile.rate else return 0
  @backlog = Backlog.of(@backlog + packet.size * microbits_per_byte) else fail Overrun.backlog
  @backlog.ceil_div(rate)
}

fn happens(bits: u64, chance: Chance) -> Bool { scale(bits, certain) < chance }

// Turns 64 random bits into a number below `limit`. Unlike `Rng.below`, it never draws again.
fn scale(bits: u64, limit: Int) -> Int {
  require limit >= 1
  claim 0 <= result < limit

  Int(bits.mul_high(u64(limit)))
}
