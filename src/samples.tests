// Traffic and traces that several modules' tests share.
import random
import ./link { Fate, Link }
import ./profile { Profile }
import ./trace { Micros, Packet, Record }
import ./traffic

pub fn evenly(count: Size, gap: Int, size: Int) -> List<Packet> {
  List.filled_by(count, i => Packet { sent: i * gap, size })
}

pub fn of_all_sizes(count: Size, gap: Int, seed: Int) -> List<Packet> {
  var rng = random.new(seed)
  List.filled_by(count, i => Packet { sent: i * gap, size: rng.between(60, 1400) })
}

pub fn game(seconds: Int, seed: Int, largest_download: Int = 100) -> List<Packet> {
  var packets = List<Packet>()
  pattern = traffic.Pattern { seconds, tick_rate: 60, largest_download }
  traffic.generate(pattern, seed, packet => packets.push(packet))
  packets
}

pub fn fates_of(
  profile: Profile,
  seed: Int,
  packets: [Packet],
  stall_at: Micros? = none,
) -> List<Fate> {
  var link = Link.new(profile, seed, stall_at)
  packets.map(packet => link.send(packet))
}

pub fn trace_of(
  profile: Profile,
  seed: Int,
  packets: [Packet],
  stall_at: Micros? = none,
) -> List<Record> {
  fates = fates_of(profile, seed, packets, stall_at)
  List.filled_by(packets.size, at => fates[at].record_of(packets[at]))
}

// The receiver's clock gains this many microseconds in each second.
pub fn with_drift(records: [Record], ppm: Int) -> List<Record> {
  records.map(record => Record {
    ..record,
    arrived: record.arrived.map(time => time + record.sent * ppm / 1_000_000),
  })
}

// Small packets that each take 20 ms.
pub fn at_50_hz(seconds: Int) -> List<Record> {
  trace_of(Profile { delay: 20_000 }, 1, evenly(50 * seconds + 1, 20_000, 200))
}

// Each freeze is a start and a length. What was due in it, 20 ms later, arrives at its end.
pub fn with_freezes(records: [Record], freezes: [(Int, Int)]) -> List<Record> {
  records.map(record => {
    due = (record.arrived else return record) - 20_000
    (start, length) =
      freezes.first_where(((from, span)) => from <= due < from + span) else return record
    Record { ..record, arrived: start + length + 20_000 }
  })
}

pub fn is_near(estimate: Int?, truth: Int, percent: Int) -> Bool {
  estimate is some(value) and (value - truth).abs() * 100 <= truth * percent
}
