import ./fit
import ./profile { Profile }
import ./samples { at_50_hz, evenly, game, is_near, of_all_sizes, trace_of, with_freezes }
import ./trace { second }

fn stalls_in(records: [Record]) -> Stalls { fit.diagnose(records).stalls }

// Adds to the delay of each packet that was sent in this time.
fn with_step(records: [Record], from: Int, to: Int, step: Int) -> List<Record> {
  records.map(record => Record {
    ..record,
    arrived: record.arrived.map(time => time + if from <= record.sent < to { step } else { 0 }),
  })
}

fn with_losses(records: [Record], from: Int, to: Int) -> List<Record> {
  records.map(record => if from <= record.sent < to {
    Record { ..record, arrived: none }
  } else {
    record
  })
}

test "the period and the length are averages, worked by hand" {
  expect stalls_in(with_freezes(at_50_hz(4), [(second, 200_000), (3 * second, 400_000)]))
    == Stalls { count: 2, longest: 400_000, period: 2 * second, length: 300_000 }
}

test "a stall lasts at least 100 ms" {
  (length, count) = each((99_999, 0), (100_000, 1))
  expect stalls_in(with_freezes(at_50_hz(4), [(second, length)])).count == count
}

test "a stall delays at least 3 packets" {
  (length, count) = each((400_000, 0), (400_001, 1))
  records = trace_of(Profile { delay: 20_000 }, 1, evenly(100, 200_000, 200))
  expect stalls_in(with_freezes(records, [(second, length)])).count == count
}

test "an outage, a held packet and a pause aren't stalls" {
  records =
    with_step(with_losses(at_50_hz(4)[..176], 500_000, 900_000), 1_400_000, 1_400_001, 300_000)
  expect fit.diagnose(records.filter(record => not (2_000_000 < record.sent < 2_500_000))).profile
    == Profile {
      delay: 20_000,
      jitter: 0,
      outage_every: 3_500_000,
      outage_length: 400_000,
      loss_start: 0,
      reorder: 7752,
      reorder_delay: 300_000,
    }
}

test "a step in the delay isn't a stall, even in a download, or if it's undone later" {
  link = Profile { delay: 20_000, jitter: each(0, 5000), rate: each(none, some(2_000_000)) }
  (from, to) = (each(4_500_000, 5_003_000), each(7, 15, 99) * second)
  expect stalls_in(with_step(trace_of(link, 1, game(20, 1)), from, to, each(150_000, 900_000)))
    == Stalls {}
}

test "a step doesn't hide a stall, or add to it" {
  stalled = with_freezes(at_50_hz(20), [(each(5, 15) * second, 300_000)])
  expect stalls_in(with_step(stalled, 10 * second, 99 * second, each(30_000, second)))
    == Stalls { count: 1, longest: 300_000, period: 20 * second, length: 300_000 }
}

test "a stall that the trace begins or ends in isn't measured" {
  ends = [(0, 500_000), (9_700_000, 500_000)]
  expect stalls_in(with_freezes(at_50_hz(10), ends)) == Stalls {}
  expect stalls_in(with_freezes(at_50_hz(10), ends + [(5 * second, 200_000)]))
    == Stalls { count: 1, longest: 200_000, period: 10 * second, length: 200_000 }
}

test "a pause counts for a second, or for as long as the longest stall" {
  (length, pause) = each((300_000, second), (2 * second, 2 * second))
  records = at_50_hz(100).filter(record => not (20 * second < record.sent < 90 * second))
  expect stalls_in(with_freezes(records, [(second, length)])).period == 30 * second + pause
}

test "heavy jitter and slow links halt the arrivals too, but aren't stalls" {
  link = each(
    Profile { jitter: 150_000 },
    Profile { jitter: 400_000 },
    Profile { jitter: 2_000_000 },
    Profile { jitter: 1000, rate: 60_000 },
  )
  seed = each(1..=5)
  packets = of_all_sizes(2000, each(16_667, 50_000, 120_000), seed)
  expect stalls_in(trace_of(link, seed, packets)) == Stalls {}
}

test "nor are long holds, even if the packets behind them are lost" {
  link = Profile {
    jitter: 1000,
    outage_every: second,
    outage_length: 400_000,
    reorder: 400_000,
    reorder_delay: each(150_000, 350_000),
  }

  seed = each(1..=5)
  expect stalls_in(trace_of(link, seed, game(60, seed))) == Stalls {}
}

test "nor is the gap that packets leave if they're lost behind the bottleneck" {
  var records = trace_of(Profile { jitter: 1000, rate: 2_000_000 }, 1, game(60, 1))
  var large = 0
  for edit record in records {
    if record.size < 1200 { continue }
    large += 1
    if large % 400 >= 370 { record.arrived = none }
  }

  expect stalls_in(records) == Stalls {}
}

test "the link's stalls are recovered" (seed: u8) {
  link = Profile { jitter: 1000, rate: 2_000_000, stall_every: 10_300_000, stall_length: 300_000 }
  found = stalls_in(trace_of(link, seed, game(120, seed)))
  expect is_near(found.period, 10_300_000, 10) and is_near(found.length, 300_000, 5)
}
