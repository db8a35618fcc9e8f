// Traffic and traces that several modules' tests share.
import random
import ./fit { diagnose }
import ./link { Fate, Link, Loss }
import ./profile { Profile }
import ./stalls { Stalls }
import ./trace { Micros, Packet, Record, second }
import ./traffic

// The link in examples/cafe.profile.
pub const cafe = Profile {
  delay: 25_000,
  jitter: 3000,
  rate: 2_000_000,
  queue: 64_000,
  outage_every: 30 * second,
  outage_length: second,
  loss_start: 5000,
  loss_end: 300_000,
  reorder: 10_000,
  reorder_delay: 25_000,
}

// What a trace of packets that each take 20 ms is fitted as.
pub const clean = Profile { delay: 20_000, jitter: 0, loss_start: 0, reorder: 0 }

pub const quiet_link = Profile { delay: 20_000, jitter: 1000 }
pub const stalling = Profile { delay: 20_000, stall_every: 1_000_000, stall_length: 300_000 }

// A time on the sender's clock.
pub data Span { start: Int, length: Int }

pub fn seconds(from: Int, to: Int) -> Span {
  Span { start: from * second, length: (to - from) * second }
}

pub fn evenly(count: Size, gap: Int, size: Int) -> List<Packet> {
  List.filled_by(count, i => Packet { sent: i * gap, size })
}

pub fn of_all_sizes(count: Size, gap: Int, seed: Int) -> List<Packet> {
  var rng = random.new(seed)
  List.filled_by(count, i => Packet { sent: i * gap, size: rng.between(60, 1400) })
}

// It lasts this many seconds.
pub fn game(
  duration: Int,
  seed: Int,
  largest_download: Int = 100,
  tick_rate: Int = 60,
) -> List<Packet> {
  var packets = List<Packet>()
  pattern = traffic.Pattern { seconds: duration, tick_rate, largest_download }
  traffic.generate(pattern, seed, packet => packets.push(packet))
  packets
}

pub fn fates_of(
  profile: Profile,
  seed: Int,
  packets: [Packet],
  stall_at: Micros? = none,
) -> List<Fate> {
  var link = Link.new(profile, seed, stall_at)
  packets.map(packet => link.send(packet))
}

pub fn trace_of(
  profile: Profile,
  seed: Int,
  packets: [Packet],
  stall_at: Micros? = none,
) -> List<Record> {
  records_of(packets, fates_of(profile, seed, packets, stall_at))
}

pub fn records_of(packets: [Packet], fates: [Fate]) -> List<Record> {
  List.filled_by(packets.size, at => fates[at].record_of(packets[at]))
}

// Takes the other link's fates for what's sent in the spans, and the usual link's for the rest.
pub fn spliced(
  usual: Profile,
  other: Profile,
  spans: [Span],
  seed: Int,
  packets: [Packet],
) -> List<Fate> {
  var fates = fates_of(usual, seed, packets)
  for at, fate in fates_of(other, seed, packets) {
    if spans.any(span => 0 <= packets[at].sent - span.start < span.length) { fates[at] = fate }
  }

  fates
}

// Someone else's packets are marked by their size, so that they can be left out of a trace.
pub const their_size = 1500

// Someone else sends 5 Mbit/s for a while.
pub fn with_other_traffic(ours: [Packet], busy: Span, seed: Int) -> List<Packet> {
  var rng = random.stream(seed, 3), packets = copy ours
  for time in busy.start..busy.start + busy.length by 2400 {
    packets.push(Packet { sent: time + rng.below(2400), size: their_size })
  }

  packets.sort_by(packet => packet.sent)
  packets
}

// For a while, a link's rate is another.
pub data RateChange { from: Int, until: Int, rate: Int }

// It has only the link's delay, jitter, rate and queue.
pub fn with_rate_change(
  link: Profile,
  change: RateChange,
  seed: Int,
  packets: [Packet],
) -> List<Record> {
  (usual, other) = (8e6 / F64(link.rate else panic("it needs a rate")), 8e6 / F64(change.rate))
  (from, length) = (F64(change.from), F64(change.until - change.from))

  // Both `now` and `free_at` are counted in the bytes that the link could have sent by then.
  var rng = random.new(seed), free_at = 0.0, latest = 0
  packets.map(packet => {
    changed = (F64(packet.sent) - from).clamp(0.0, length)
    now = (F64(packet.sent) - changed) / usual + changed / other
    if max(free_at - now, 0.0) + F64(packet.size) > F64(link.queue else Int.max_value()) {
      return Fate.lost(:queue).record_of(packet)
    }

    free_at = max(free_at, now) + F64(packet.size)
    bytes = (free_at - from / usual).clamp(0.0, length / other)
    left = ((free_at - bytes) * usual + bytes * other).round().to_int() else panic("it's a time")
    latest = max(latest, left + (link.delay else 0) + rng.between(0, link.jitter else 0))
    Fate.arrived(latest).record_of(packet)
  })
}

// Loses the packets that are chosen by their send times.
pub fn with_losses(records: [Record], is_lost: fn(Micros) -> Bool) -> List<Record> {
  records.map(record => if is_lost(record.sent) {
    Record { ..record, arrived: none }
  } else {
    record
  })
}

// Delays each delivery by an amount that goes by its send time.
pub fn with_extra_delay(records: [Record], extra: fn(Micros) -> Int) -> List<Record> {
  records.map(record => Record {
    ..record,
    arrived: record.arrived.map(time => time + extra(record.sent)),
  })
}

// The receiver's clock gains this many microseconds in each second.
pub fn with_drift(records: [Record], ppm: Int) -> List<Record> {
  with_extra_delay(records, sent => sent * ppm / 1_000_000)
}

pub fn to_whole_milliseconds(records: [Record]) -> List<Record> {
  records.map(record => Record {
    ..record,
    sent: record.sent / 1000 * 1000,
    arrived: record.arrived.map(time => time / 1000 * 1000),
  })
}

// Small packets that each take 20 ms, for this many seconds.
pub fn at_50_hz(duration: Int) -> List<Record> {
  trace_of(Profile { delay: 20_000 }, 1, evenly(50 * duration + 1, 20_000, 200))
}

// Each freeze is a start and a length. What was due in it, 20 ms later, arrives at its end.
pub fn with_freezes(records: [Record], freezes: [(Int, Int)]) -> List<Record> {
  records.map(record => {
    due = (record.arrived else return record) - 20_000
    (start, length) =
      freezes.first_where(((from, span)) => from <= due < from + span) else return record
    Record { ..record, arrived: start + length + 20_000 }
  })
}

pub fn is_near(estimate: Int?, truth: Int, percent: Int) -> Bool {
  estimate is some(value) and (value - truth).abs() * 100 <= truth * percent
}

// Draws a number so that each order of magnitude is as likely.
pub fn any_scale(edit rng: random.Rng, low: Int, high: Int) -> Int {
  (F64(low) * (F64(high) / F64(low)).pow(rng.float())).to_int_clamped(low, high)
}

pub fn made_up_link(seed: Int) -> (Profile, List<Packet>) {
  var rng = random.new(seed)
  link = Profile {
    delay: any_scale(edit rng, 100, 200_000),
    jitter: any_scale(edit rng, 1, 20_000) - 1,
    rate: any_scale(edit rng, 200_000, 50_000_000),
    queue: any_scale(edit rng, 2000, 200_000),
    outage_every: 5 * second,
    outage_length: if rng.chance(0.3) { second / 2 } else { 0 },
    loss_start: if rng.chance(0.5) { any_scale(edit rng, 1000, 50_000) } else { 0 },
    loss_end: any_scale(edit rng, 200_000, 1_000_000),
    reorder: if rng.chance(0.3) { 20_000 } else { 0 },
    reorder_delay: 20_000,
  }

  gap = any_scale(edit rng, 200, 10_000)
  (link, if rng.chance(0.5) { game(20, seed) } else { of_all_sizes(2000, gap, seed) })
}

pub fn roughened(link: Profile, jitter: Micros = 8000) -> Profile {
  Profile { ..link, jitter, loss_start: 50_000, loss_end: 400_000 }
}

pub fn profile_of(records: [Record]) -> Profile { diagnose(records).profile }

pub const bare_bottleneck = Profile { delay: 20_000, rate: 2_000_000, queue: 40_000 }

// The queue holds half a millisecond, which the jitter hides.
pub const shallow_queue = Profile { jitter: 15_000, rate: 60_000_000, queue: 4000 }

// Each packet gets its own jitter, so one's delay says nothing about the next one's.
pub fn scattered(link: Profile, seed: Int, packets: [Packet]) -> List<Record> {
  var rng = random.new(seed)
  trace_of(Profile { ..link, jitter: 0 }, seed, packets).map(record => Record {
    ..record,
    arrived: record.arrived.map(time => time + rng.between(0, link.jitter else 0)),
  })
}

// Puts off every packet from `first` on, as if the game had been closed for a while.
pub fn with_pause(records: [Record], first: Size, pause: Micros) -> List<Record> {
  records[..first] + records[first..].map(record => Record {
    sent: record.sent + pause,
    size: record.size,
    arrived: record.arrived.map(time => time + pause),
  })
}

pub const hour = 3600 * second

// Each packet that gets through the link then has to cross a second one, which loses bursts.
pub fn with_bursts_behind(line: Profile, seed: Int, packets: [Packet]) -> List<Fate> {
  var rng = random.stream(seed, 1)
  wifi = Profile {
    loss_start: any_scale(edit rng, 2000, 20_000),
    loss_end: any_scale(edit rng, 100_000, 1_000_000),
  }

  var first = Link.new(line, seed), next = Link.new(wifi, seed + 1)
  packets.map(packet => {
    fate = first.send(packet)
    if fate is :arrived(_) and next.send(packet) is :lost(loss) { Fate.lost(loss) } else { fate }
  })
}

pub fn stalls_in(records: [Record]) -> Stalls { fit.diagnose(records).stalls }

pub const slow_line = Profile { ..quiet_link, rate: 2_000_000, queue: 64_000 }

pub const scanning = Profile { ..slow_line, stall_every: 10_300_000, stall_length: 300_000 }

pub fn causes_in(records: [Record]) -> List<Loss> {
  fit.diagnose(records).causes.filter_map(loss => loss)
}
