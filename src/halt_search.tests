import random
import ./bottleneck
import ./fit
import ./profile { Profile }
import ./samples {
  at_50_hz, evenly, fates_of, game, made_up_link, of_all_sizes, profile_of, records_of, stalls_in,
  trace_of, with_bursts_behind, with_extra_delay, with_freezes, with_losses,
}
import ./stalls { Stalls }
import ./trace { second }

// What counts as a stall.

test "a stall lasts at least 100 ms" {
  (length, count) = each((99_999, 0), (100_000, 1))
  expect stalls_in(with_freezes(at_50_hz(4), [(second, length)])).count == count

  // In so short a trace, the stall is most of what passes for jitter at first.
  expect stalls_in(with_freezes(at_50_hz(1)[..15], [(100_000, length)])).count == count
}

test "a stall delays at least 3 packets" {
  (length, count) = each((400_000, 0), (400_001, 1))
  records = trace_of(Profile { delay: 20_000 }, 1, evenly(100, 200_000, 200))
  expect stalls_in(with_freezes(records, [(second, length)])).count == count
}

// Adds to the delay of each packet that was sent in this time.
fn with_step(records: [Record], from: Int, to: Int, step: Int) -> List<Record> {
  with_extra_delay(records, sent => if from <= sent < to { step } else { 0 })
}

test "a step doesn't hide a stall, or add to it" {
  stalled = with_freezes(at_50_hz(20), [(each(5, 15) * second, 300_000)])
  expect stalls_in(with_step(stalled, 10 * second, 99 * second, each(30_000, second)))
    == Stalls { count: 1, longest: 300_000, period: 20 * second, length: 300_000 }
}

// What doesn't.

test "an outage, a held packet and a pause aren't stalls" {
  lossy = with_losses(at_50_hz(4)[..176], sent => 500_000 <= sent < 900_000)
  records = with_step(lossy, 1_400_000, 1_400_001, 300_000)
  expect profile_of(records.filter(record => not (2_000_000 < record.sent < 2_500_000)))
    == Profile {
      delay: 20_000,
      jitter: 0,
      outage_every: 3_500_000,
      outage_length: 400_000,
      loss_start: 0,
      reorder: 7752,
      reorder_delay: 300_000,
    }
}

test "a step in the delay isn't a stall, even in a download, or if it's undone later" {
  link = Profile { delay: 20_000, jitter: each(0, 5000), rate: each(none, some(2_000_000)) }
  (from, to) = (each(4_500_000, 5_003_000), each(7, 15, 99) * second)
  expect stalls_in(with_step(trace_of(link, 1, game(20, 1)), from, to, each(150_000, 900_000)))
    == Stalls {}
}

test "a step on a lossy link isn't a stall at a bottleneck that's never idle" {
  link = Profile {
    jitter: each(0, 1000, 10_000),
    loss_start: each(100_000, 300_000),
    loss_end: 900_000,
  }

  seed = each(1..=5)
  records = trace_of(link, seed, game(20, seed, largest_download: 0))
  stepped = with_step(records, 8 * second, 99 * second, each(300_000, second))
  lateness = reordering.lateness(stepped)
  expect stalls.timing_of(stepped, lateness)
    == bottleneck.estimate(Arrivals { records: stepped, lateness })
}

test "a step that's undone while the link is busy isn't a stall" {
  records =
    trace_of(Profile { jitter: 100, rate: 2_000_000, queue: 200_000 }, 1, evenly(7000, 3000, 1000))
  expect stalls_in(with_step(records, 5 * second, 10 * second, 300_000)) == Stalls {}
}

test "heavy jitter and slow links halt the arrivals too, but aren't stalls" {
  link = each(
    Profile { jitter: 150_000 },
    Profile { jitter: 400_000 },
    Profile { jitter: 2_000_000 },
    Profile { jitter: 1000, rate: 60_000 },
  )
  seed = each(1..=5)
  packets = of_all_sizes(2000, each(16_667, 50_000, 120_000), seed)
  expect stalls_in(trace_of(link, seed, packets)) == Stalls {}
}

test "heavy jitter that shuffles most packets isn't a stall" {
  (seed, spread) = (each(1..=5), each(180_000, 400_000))
  var records =
    trace_of(Profile { outage_every: 5 * second, outage_length: 500_000 }, seed, game(60, seed))
  var rng = random.new(seed)
  for edit record in records {
    record.arrived = record.arrived.map(time => time + rng.below(spread))
  }

  expect stalls_in(records) == Stalls {}
}

test "long holds aren't stalls, even if the packets behind them are lost" {
  link = Profile {
    jitter: 1000,
    outage_every: second,
    outage_length: 400_000,
    reorder: 400_000,
    reorder_delay: each(150_000, 350_000),
  }

  seed = each(1..=5)
  expect stalls_in(trace_of(link, seed, game(60, seed))) == Stalls {}
}

test "the gap that packets leave if they're lost behind the bottleneck isn't a stall" {
  var records = trace_of(Profile { jitter: 1000, rate: 2_000_000 }, 1, game(60, 1))
  var large = 0
  for edit record in records {
    if record.size < 1200 { continue }
    large += 1
    if large % 400 >= 370 { record.arrived = none }
  }

  expect stalls_in(records) == Stalls {}
}

test "made-up links with no stalls are given none" {
  seed = each(0..200)
  (line, packets) = made_up_link(seed)
  fates = each(fates_of(line, seed, packets), with_bursts_behind(line, seed, packets))
  expect fit.diagnose(records_of(packets, fates)).stalls == Stalls {}
}
