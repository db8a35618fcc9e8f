// The imitation link. It uses only integers, so that fates are the same on every machine, and it
// keeps no packets, so that each one costs constant work.

must not panic

import cost
import random
import ./profile { Profile, Rate, max_queue }
import ./trace { Micros, Packet, Record }

// The backlog is counted in millionths of a bit, so a rate in bits per second is exactly what
// drains in a microsecond, and no rounding error builds up.
pub const microbits_per_byte = 8_000_000
const max_backlog = max_queue * microbits_per_byte

type Backlog = Int where 0 <= it <= max_backlog

pub type Loss = queue | outage | random
pub type Fate = arrived(Micros) | lost(Loss)

pub fn Fate.record_of(self, packet: Packet) -> Record {
  arrived: Micros? = if self is :arrived(time) { time } else { none }
  Record { sent: packet.sent, size: packet.size, arrived }
}

pub table Overrun | message: Str {
  time            | "this packet would arrive after 10^16 microseconds"
  backlog         | "the queue's size is unknown, and it would hold more than 500 GB"
}

pub type Link {
  profile: Profile,
  rng: random.Rng,
  now: Micros = 0,       // When the last packet was sent.
  backlog: Backlog = 0,  // What the bottleneck still had to send at that time.
  last_arrival: Micros = 0,
}
  // The queue never holds more than its size.
  claim if @profile.queue is some(size) { @backlog <= size * microbits_per_byte }

// The link leaves out any condition that the profile doesn't know every part of.
pub fn Link.new(profile: Profile, seed: Int) -> Link uses nothing {
  Link { profile, rng: random.new(seed) }
}

pub fn Link.send(edit self, packet: Packet) -> Fate uses nothing {
  require packet.sent >= @now

  claim cost.steps() <= 10
  claim never allocates

  // No packet arrives sooner than the link's delay allows.
  claim if succeeds and result is :arrived(time) { time >= packet.sent + (@profile.delay else 0) }

  jitter = scale(@rng.next(), (@profile.jitter else 0) + 1)

  @drain_until(packet.sent)
  if not @has_room_for(packet) { return :lost(:queue) }

  time = packet.sent + @enqueue(packet) + (@profile.delay else 0) + jitter
  @last_arrival = Micros.of(max(time, @last_arrival)) else fail Overrun.time
  :arrived(@last_arrival)
}

fn Link.drain_until(edit self, time: Micros) {
  require time >= @now

  if @profile.rate is some(rate) { @backlog = drained(@backlog, rate, time - @now) }
  @now = time
}

fn drained(backlog: Backlog, rate: Rate, elapsed: Micros) -> Backlog {
  claim result == max(backlog - rate * elapsed, 0)

  // The test comes first because the product could overflow after a long pause.
  if elapsed > backlog / rate { 0 } else { backlog - rate * elapsed }
}

fn Link.has_room_for(self, packet: Packet) -> Bool {
  size = @profile.queue else return true
  @profile.rate is none or @backlog + packet.size * microbits_per_byte <= size * microbits_per_byte
}

// Returns how long the packet takes to get through the bottleneck.
fn Link.enqueue(edit self, packet: Packet) -> Backlog {
  proved require @has_room_for(packet)

  rate = @profile.rate else return 0
  @backlog = Backlog.of(@backlog + packet.size * microbits_per_byte) else fail Overrun.backlog
  @backlog.ceil_div(rate)
}

// Turns 64 random bits into a number below `limit`. Unlike `Rng.below`, it never draws again.
fn scale(bits: u64, limit: Int) -> Int {
  require limit >= 1
  claim 0 <= result < limit

  Int(bits.mul_high(u64(limit)))
}
