import ./trace { max_time }

fn fates_of(profile: Profile, seed: Int, packets: [Packet]) -> List<Fate> {
  var link = Link.new(profile, seed)
  packets.map(packet => link.send(packet))
}

fn evenly(count: Size, gap: Int, size: Int) -> List<Packet> {
  List.filled_by(count, i => Packet { sent: i * gap, size })
}

fn arrivals(fates: [Fate]) -> List<Int> {
  fates.filter_map(fate => if fate is :arrived(time) { time } else { none })
}

test "a queue, worked by hand" {
  // Each packet takes 1 ms to send, and there's room for two and a half.
  profile = Profile { delay: 10_000, rate: 8_000_000, queue: 2500 }
  packets = [0, 0, 0, 499, 500, 9000].map(sent => Packet { sent, size: 1000 })
  expect fates_of(profile, 1, packets) == [
    :arrived(11_000),
    :arrived(12_000),
    :lost(:queue),
    :lost(:queue),
    :arrived(13_000),
    :arrived(20_000),
  ]
}

test "fractions of a microsecond aren't lost" {
  // Each packet takes a third of a microsecond.
  expect fates_of(Profile { rate: 2_400_000_000 }, 1, evenly(3000, 0, 100)).last() == :arrived(1000)
}

// The plain version keeps every byte in a list, and sends one each microsecond.
test "the bottleneck agrees with a plain queue" (steps: List<(u8, u8)>, queue: u8) {
  var link = Link.new(Profile { rate: 8_000_000, queue: 4 * Int(queue) }, 1)
  var waiting = List<u8>(), now = 0
  for (gap, extra) in steps {
    for _ in 0..Int(gap) { _ = waiting.pop() }
    now += gap
    size = 1 + Int(extra)
    fate = link.send(Packet { sent: now, size })
    if waiting.size + size > 4 * Int(queue) {
      expect fate == :lost(:queue)
    } else {
      waiting.grow_by(size, 0)
      expect fate == :arrived(now + waiting.size)
    }
  }
}

test "jitter covers its range, and keeps the order" {
  sparse = arrivals(fates_of(Profile { jitter: 3 }, 1, evenly(100, 10, 100)))
  expect Set.of(sparse.map(time => time % 10)) == Set.of([0, 1, 2, 3])
  expect arrivals(fates_of(Profile { jitter: 1000 }, 1, evenly(100, 10, 100))).is_sorted()
}

test "a queue without a rate drops nothing" {
  expect fates_of(Profile { queue: 0 }, 1, evenly(2, 5, 100)) == [:arrived(0), :arrived(5)]
}

test "the longest pause drains the fastest link, and a later arrival is refused" {
  profile = Profile { rate: 1_000_000_000_000 }
  expect fates_of(profile, 1, evenly(2, max_time - 1, 100)) == [:arrived(1), :arrived(max_time)]
  expect fates_of(profile, 1, evenly(2, max_time, 100)) fails Overrun.time
}
