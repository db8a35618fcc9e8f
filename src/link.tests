import ./samples { evenly, fates_of, stalling }

fn arrivals(fates: [Fate]) -> List<Int> {
  fates.filter_map(fate => if fate is :arrived(time) { time } else { none })
}

test "a queue, worked by hand" {
  // Each packet takes 1 ms to send, and there's room for two and a half.
  profile = Profile { delay: 10_000, rate: 8_000_000, queue: 2500 }
  packets = [0, 0, 0, 499, 500, 9000].map(sent => Packet { sent, size: 1000 })
  expect fates_of(profile, 1, packets) == [
    :arrived(11_000),
    :arrived(12_000),
    :lost(:queue),
    :lost(:queue),
    :arrived(13_000),
    :arrived(20_000),
  ]
}

test "fractions of a microsecond aren't lost" {
  // Each packet takes a third of a microsecond.
  expect fates_of(Profile { rate: 2_400_000_000 }, 1, evenly(3000, 0, 100)).last() == :arrived(1000)
}

// The plain version keeps every byte in a list, and sends one each microsecond.
test "the bottleneck agrees with a plain queue" (steps: List<(u8, u8)>, queue: u8) {
  var link = Link.new(Profile { rate: 8_000_000, queue: 4 * Int(queue) }, 1)
  var waiting = List<u8>(), now = 0
  for (gap, extra) in steps {
    for _ in 0..Int(gap) { _ = waiting.pop() }
    now += gap
    size = 1 + Int(extra)
    fate = link.send(Packet { sent: now, size })
    if waiting.size + size > 4 * Int(queue) {
      expect fate == :lost(:queue)
    } else {
      waiting.grow_by(size, 0)
      expect fate == :arrived(now + waiting.size)
    }
  }
}

type SlowRate = Int where 1 <= it <= 100_000_000

// The plain version keeps the time at which the bottleneck will be free, multiplied by the rate.
test "the queue is kept at any rate, beside outages and random losses" (
  steps: List<(u16, u8)>,
  rate: SlowRate,
  queue: u16,
  seed: Int,
) {
  profile = Profile { ..lossy, rate, queue: Int(queue) % 1000, delay: 0, jitter: 0, reorder: 0 }
  var link = Link.new(profile, seed), now = 0, free_at = 0
  for (gap, extra) in steps {
    now += gap
    size = 1 + Int(extra)
    done_at = max(free_at, now * rate) + size * 8_000_000
    fits = done_at - now * rate <= Int(queue) % 1000 * 8_000_000
    match link.send(Packet { sent: now, size }) {
      :arrived(time) => {
        expect fits and time == done_at.ceil_div(rate)
        free_at = done_at
      }
      :lost(:queue) => expect not fits
      :lost(:random) => expect fits
      :lost(:outage) => {}
    }
  }
}

test "a queue of unknown size holds 500 GB, and refuses more" {
  var link = Link { ..Link.new(Profile { rate: 1_000_000 }, 1), backlog: max_backlog - 8_000_000 }
  expect link.send(Packet { sent: 0, size: 1 }) == :arrived(4_000_000_000_000)
  expect link.send(Packet { sent: 0, size: 1 }) fails Overrun.backlog
}

test "jitter covers its range, and keeps the order" {
  sparse = arrivals(fates_of(Profile { jitter: 3 }, 1, evenly(100, 10, 100)))
  expect Set.of(sparse.map(time => time % 10)) == Set.of([0, 1, 2, 3])
  expect arrivals(fates_of(Profile { jitter: 1000 }, 1, evenly(100, 10, 100))).is_sorted()
}

test "a queue without a rate drops nothing" {
  expect fates_of(Profile { queue: 0 }, 1, evenly(2, 5, 100)) == [:arrived(0), :arrived(5)]
}

test "the longest pause drains the fastest link, and a later arrival is refused" {
  profile = Profile { rate: 1_000_000_000_000 }
  expect fates_of(profile, 1, evenly(2, max_time - 1, 100)) == [:arrived(1), :arrived(max_time)]
  expect fates_of(profile, 1, evenly(2, max_time, 100)) fails Overrun.time
}

test "a packet that would be held past the last time is refused" {
  profile = Profile { reorder: certain, reorder_delay: max_time }
  expect fates_of(profile, 1, evenly(1, 1, 100)) == [:arrived(max_time)]
  expect fates_of(profile, 1, evenly(2, 1, 100)) fails Overrun.time
}

// Returns the length of each run of losses.
fn loss_runs(fates: [Fate]) -> List<Int> {
  var runs = List<Int>()
  for at, fate in fates {
    if fate is :arrived(_) { continue }
    if at == 0 or fates[at - 1] is :arrived(_) { runs.push(0) }
    runs[runs.size - 1] += 1
  }

  runs
}

test "random losses come in bursts, as often and as long as the profile says" {
  runs = loss_runs(
    fates_of(Profile { loss_start: 20_000, loss_end: 250_000 }, 1, evenly(54_000, 1, 100))
  )

  // On average there are 50 packets between bursts, and 4 in each.
  expect 900 <= runs.size <= 1100
  expect 3600 <= runs.sum() <= 4400
}

test "chances of 0 and 1 are exact" {
  packets = evenly(100, 1, 100)
  expect loss_runs(fates_of(Profile { loss_start: 0, loss_end: 0 }, 1, packets)) == []
  expect loss_runs(fates_of(Profile { loss_start: certain, loss_end: 0 }, 1, packets)) == [100]
  expect loss_runs(fates_of(Profile { loss_start: certain, loss_end: certain }, 1, packets))
    == List.filled(50, 1)
}

test "outages go by time, whatever the traffic" {
  profile = Profile { outage_every: 1000, outage_length: 100 }
  dense = fates_of(profile, 1, evenly(50_000, 1, 100))
  for period in dense.chunks(1000) { expect loss_runs(period) is [length] and 50 <= length <= 150 }

  expect 4600 <= loss_runs(dense).sum() <= 5400
  for at, fate in fates_of(profile, 1, evenly(5000, 10, 100)) { expect fate == dense[at * 10] }
}

test "an outage as long as its period never ends" (seed: Int) {
  fates = fates_of(Profile { outage_every: 7, outage_length: 7 }, seed, evenly(20, 1, 100))
  expect fates.all(fate => fate is :lost(:outage))
}

test "a held packet is late by the reordering delay, and holds up no others" {
  times =
    arrivals(fates_of(Profile { reorder: 100_000, reorder_delay: 25 }, 1, evenly(10_000, 10, 100)))
  for at, time in times { expect time - at * 10 is 0 | 25 }
  expect 900 <= times.count(time => time % 10 == 5) <= 1100
}

const lossy = Profile {
  delay: 1000,
  jitter: 500,
  rate: 800_000,
  queue: 300,
  outage_every: 10_000,
  outage_length: 1000,
  loss_start: 200_000,
  loss_end: 500_000,
  reorder: 200_000,
  reorder_delay: 3000,
}

test "the same profile, seed and traffic give the same fates" (seed: Int) {
  packets = evenly(100, 500, 100)
  expect fates_of(lossy, seed, packets) == fates_of(lossy, seed, packets)
  expect fates_of(lossy, seed, packets) != fates_of(lossy, seed +% 1, packets)
}

// A saved bug report is a profile and a seed, so a change to these fates breaks every one of them.
test "fates stay the same from one version to the next" {
  expect fates_of(lossy, 7, evenly(16, 500, 100)) == [
    :arrived(2350),
    :arrived(3491),
    :arrived(7030),
    :arrived(5076),
    :arrived(6470),
    :lost(:queue),
    :lost(:random),
    :arrived(7326),
    :lost(:random),
    :arrived(11295),
    :arrived(12043),
    :lost(:outage),
    :lost(:outage),
    :arrived(10492),
    :arrived(14280),
    :lost(:queue),
  ]
}

test "a condition is left out if any part of it is unknown" {
  (partly_unknown, without) = each(
    (Profile { ..lossy, delay: none }, Profile { ..lossy, delay: 0 }),
    (Profile { ..lossy, jitter: none }, Profile { ..lossy, jitter: 0 }),
    (Profile { ..lossy, queue: none }, Profile { ..lossy, queue: max_queue }),
    (Profile { ..lossy, outage_every: none }, Profile { ..lossy, outage_length: 0 }),
    (Profile { ..lossy, outage_length: none }, Profile { ..lossy, outage_length: 0 }),
    (Profile { ..lossy, loss_start: none }, Profile { ..lossy, loss_start: 0 }),
    (Profile { ..lossy, loss_end: none }, Profile { ..lossy, loss_start: 0 }),
    (Profile { ..lossy, reorder: none }, Profile { ..lossy, reorder: 0 }),
    (Profile { ..lossy, reorder_delay: none }, Profile { ..lossy, reorder: 0 }),
  )
  packets = evenly(100, 500, 100)
  expect fates_of(partly_unknown, 1, packets) == fates_of(without, 1, packets)
  expect fates_of(partly_unknown, 1, packets) != fates_of(lossy, 1, packets)
}

test "with no rate, a packet that's sent in a stall leaves at its end" {
  sent = [0, 99_999, 100_000, 799_999, 800_000, 950_000, 1_099_999, 1_100_000, 1_800_000, 5_900_000]
  packets = sent.map(time => Packet { sent: time, size: 100 })
  expect arrivals(fates_of(stalling, 1, packets, stall_at: 2_800_000)) == [
    120_000, 120_000, 120_000, 819_999, 1_120_000, 1_120_000, 1_120_000, 1_120_000, 2_120_000,
    6_120_000,
  ]
}

test "a stall fills a queue, worked by hand" {
  steps: List<(Int, Int, Fate)> = [
    (99_500, 1000, :arrived(420_500)),  // It's half sent when the stall begins.
    (200_000, 1000, :arrived(421_500)),
    (250_000, 1000, :arrived(422_500)),
    (300_000, 1000, :lost(:queue)),
    (350_000, 500, :arrived(423_000)),
    (399_999, 1, :lost(:queue)),
    (401_000, 1000, :arrived(424_000)),
    (1_099_000, 1000, :arrived(1_120_000)),  // It's finished just as the next begins.
    (1_100_000, 1000, :arrived(1_421_000)),
    (1_500_000, 1000, :arrived(1_521_000)),
  ]

  var link = Link.new(Profile { ..stalling, rate: 8_000_000, queue: 3000 }, 1, stall_at: 100_000)
  for (sent, size, fate) in steps { expect link.send(Packet { sent, size }) == fate }
}

test "a packet waits through half a trillion stalls, and is refused if they'd make it too late" {
  profile = Profile { rate: 1, stall_every: 2, stall_length: 1 }
  packets = evenly(2, 1, 65_535) + [Packet { sent: 1_000_000_000_000_001, size: 1 }]
  expect arrivals(fates_of(profile, 1, packets, stall_at: 0))
    == [1_048_560_000_000, 2_097_120_000_000, 1_000_000_016_000_000]

  longest = Profile { ..profile, stall_every: max_time, stall_length: max_time - 1 }
  expect fates_of(longest, 1, packets, stall_at: each(0, max_time)) fails Overrun.time
}

// The plain version goes a microsecond at a time, and sends three bytes in each that isn't stalled.
test "stalls agree with a plain queue" (
  steps: List<(u8, u8)>,
  queue: u8,
  stall: u8,
  calm: u8,
  stall_at: u16,
) {
  (length, period) = (Int(stall) % 20, Int(stall) % 20 + 1 + Int(calm) % 20)
  profile = Profile {
    rate: 24_000_000,
    queue: 2 * Int(queue),
    stall_every: period,
    stall_length: length,
  }

  var link = Link.new(profile, 1, Int(stall_at)), waiting = 0, now = 0
  for (gap, extra) in steps {
    for _ in 0..Int(gap) {
      if (now - stall_at).floor_mod(period) >= length { waiting = max(waiting - 3, 0) }
      now += 1
    }

    size = 1 + Int(extra)
    fate = link.send(Packet { sent: now, size })
    if waiting + size > 2 * Int(queue) {
      expect fate == :lost(:queue)
      continue
    }

    waiting += size
    var left = waiting, time = now
    while left > 0 {
      if (time - stall_at).floor_mod(period) >= length { left -= 3 }
      time += 1
    }

    expect fate == :arrived(time)
  }
}

test "the seed chooses where the stalls fall, and they're regular" {
  var starts = Set<Int>()
  for seed in 0..100 {
    times =
      arrivals(fates_of(Profile { stall_every: 10, stall_length: 3 }, seed, evenly(50, 1, 100)))
    waits = List.filled_by(50, at => times[at] - at)
    expect waits[..10].sorted() == [0, 0, 0, 0, 0, 0, 0, 1, 2, 3] and waits[10..] == waits[..40]
    starts.add(waits.find(3) else never)
  }

  expect starts.size == 10
}

test "stalls change no other condition's luck" (seed: Int) {
  // These are too far apart to wait for each other, and every other one is sent as a stall begins.
  packets = evenly(200, 10_500, 100)
  expected = fates_of(lossy, seed, packets)
  profile = Profile { ..lossy, stall_every: 21_000, stall_length: 2000 }
  for at, fate in fates_of(profile, seed, packets, stall_at: 0) {
    expect fate
      == if at % 2 == 0 and expected[at] is :arrived(time) {
        :arrived(time + 2000)
      } else {
        expected[at]
      }
  }

  for at, fate in fates_of(profile, seed, packets) {
    expect (fate is :lost(_)) == (expected[at] is :lost(_))
  }
}

test "there are no stalls if either field is unknown, or the length is 0" {
  profile = each(
    Profile { ..lossy, stall_every: 1000 },
    Profile { ..lossy, stall_length: 500 },
    Profile { ..lossy, stall_every: 1000, stall_length: 0 },
  )
  packets = evenly(100, 500, 100)
  expect fates_of(profile, 1, packets) == fates_of(lossy, 1, packets)
}

test "where a seed puts the stalls stays the same from one version to the next" {
  expect Link.new(stalling, 7).stalls?.start == 865_699
}

const source: [u8] = embed "link.stet"
const schedule_source: [u8] = embed "schedule.stet"
const outside_names = ascii_set_where(c => c is not 'a'..='z' | '0'..='9' | '_')

// `claim terminates` would allow a loop over the queue or over a pause. test/work.sh counts the
// instructions, and so also sees a loop in another module.
test "the link has no loop" {
  for line in each(source, schedule_source).utf8_lossy().lines() {
    for word in line.cut_text("//").0.split_in(outside_names) {
      expect not ["for", "while", "loop"].has(word)
    }
  }
}
