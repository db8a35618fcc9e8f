import random
import ./fit
import ./profile { Field, Profile }
import ./samples {
  any_scale, at_50_hz, clean, evenly, fates_of, game, is_near, made_up_link, of_all_sizes,
  profile_of, scanning, slow_line, stalls_in, trace_of, with_drift, with_freezes,
}
import ./trace { Packet, max_time, second }

// Measuring their period and length.

test "the stalls' period and length are averages, worked by hand" {
  expect stalls_in(with_freezes(at_50_hz(4), [(second, 200_000), (3 * second, 400_000)]))
    == Stalls { count: 2, longest: 400_000, period: 2 * second, length: 300_000 }
}

test "a stall that the trace begins or ends in isn't measured" {
  ends = [(0, 500_000), (9_700_000, 500_000)]
  expect stalls_in(with_freezes(at_50_hz(10), ends)) == Stalls {}
  expect stalls_in(with_freezes(at_50_hz(10), ends + [(5 * second, 200_000)]))
    == Stalls { count: 1, longest: 200_000, period: 10 * second, length: 200_000 }
}

test "a pause counts for a second, or for as long as the longest stall" {
  (length, pause) = each((300_000, second), (2 * second, 2 * second))
  records = at_50_hz(100).filter(record => not (20 * second < record.sent < 90 * second))
  expect stalls_in(with_freezes(records, [(second, length)])).period == 30 * second + pause
}

test "stalls that a queue drains through in a pause may leave no period that could load" {
  // All but the last of these are sent at once. The pause counts for only a second.
  packets = evenly(100, 0, 1000) + [Packet { sent: 60 * second, size: 1000 }]
  link = Profile { rate: 800_000, stall_every: 600_000, stall_length: 400_000 }
  found = stalls_in(trace_of(link, 1, packets, stall_at: 200_000))
  expect found.count == 4 and found.period is none and found.length is none
}

test "the link's stalls are recovered" (seed: u8) {
  link = Profile { jitter: 1000, rate: 2_000_000, stall_every: 10_300_000, stall_length: 300_000 }
  found = stalls_in(trace_of(link, seed, game(120, seed)))
  expect is_near(found.period, 10_300_000, 10) and is_near(found.length, 300_000, 5)
}

table Event   | gap: Int           | size: Int | halt: Int           | is_lost: Bool {
  ticks       | 20_000             | 100       | 0                   | false
  download    | 0                  | 65_535    | 0                   | false
  losses      | 20_000             | 1         | 0                   | true
  freeze      | 20_000             | 100       | 150_000             | false
  long_freeze | 1                  | 1         | 100_000_000_000_000 | false
  pause       | 10_000_000_000_000 | 1000      | 0                   | false
}

type Events = List<Event> where it.size <= 12

test "any mix of freezes gives a profile that loads, even at the end of time" (
  events: Events,
  is_late: Bool,
) {
  var records = List<Record>(), now = 0, free_at = 0
  for event in events {
    free_at = max(free_at, now) + event.halt
    for _ in 0..10 {
      now += event.gap
      if not event.is_lost { free_at = max(free_at, now) + event.size * 4 }
      records.push(Record {
        sent: now,
        size: event.size,
        arrived: if event.is_lost { none } else { free_at },
      })
    }
  }

  if is_late {
    for edit record in records {
      record.sent += max_time - now
      record.arrived = record.arrived.map(time => time + max_time - free_at)
    }
  }

  found = fit.diagnose(records)
  expect profile.decode(profile.encode(found.profile)) == found.profile

  // Stalls that were found are saved, unless they're too long for the time watched.
  if found.stalls.count == 0 {
    expect found.profile.stall_length is none
  } else if found.stalls.count * (found.stalls.longest + 1) <= pauses.active_span(records) {
    expect found.profile.stall_length is not none
  }
}

// Keeping their delay out of the rest of the fit.

test "a freeze's delay isn't jitter, worked by hand" {
  records = with_freezes(at_50_hz(4), [(second, 200_000), (3 * second, 400_000)])
  expect profile_of(records) == Profile {
    delay: 20_000,
    jitter: 0,
    loss_start: 0,
    reorder: 0,
    stall_every: 2 * second,
    stall_length: 300_000,
  }
}

test "a freeze's delay isn't jitter if the trace begins or ends in it" {
  records = with_freezes(at_50_hz(2), [each((0, second), (1_200_000, second))])
  expect profile_of(records) == clean
}

fn regular_freezes(period: Int, length: Int) -> List<(Int, Int)> {
  List.filled_by(60 * second / period - 1, at => ((at + 1) * period, length))
}

test "freezes behind the bottleneck leave its rate, queue and jitter as they were" {
  (seed, period) = (each(1..=3), each(730_000, 5_100_000))
  link = Profile { ..slow_line, rate: each(2_000_000, 20_000_000), queue: 40_000 }
  fitted =
    profile_of(with_freezes(trace_of(link, seed, game(60, seed)), regular_freezes(period, 300_000)))
  expect is_near(fitted.rate, link.rate else 0, 2) and is_near(fitted.queue, 40_000, 5)
  expect is_near(fitted.delay, 20_000, 1) and is_near(fitted.jitter, 1000, 15)
  expect is_near(fitted.stall_every, 60 * second / regular_freezes(period, 300_000).size, 1)
    and is_near(fitted.stall_length, 300_000, 5)
  expect fitted.loss_start == 0 and fitted.reorder == 0
}

test "a freeze isn't a hold, even if jitter shuffles the packets that catch up" (seed: u8) {
  var records = with_freezes(at_50_hz(60), regular_freezes(5 * second, 300_000))
  var rng = random.new(seed)
  for edit record in records {
    record.arrived = record.arrived.map(time => time + rng.below(1000))
  }

  fitted = profile_of(records)
  expect is_near(fitted.stall_every, 60 * second / 11, 1)
    and is_near(fitted.stall_length, 300_000, 1)

  // The shuffling is reordering, so the jitter's spread is shared with a short hold.
  expect is_near((fitted.reorder_delay else 0) + (fitted.jitter else 0), 1000, 10)
}

fn expect_like(fitted: Profile, link: Profile, percent: Int) {
  for field in [
    Field.delay_us,
    :jitter_us,
    :rate_bits_per_s,
    :queue_bytes,
    :stall_every_us,
    :stall_length_us,
  ] {
    if link.get(field) is some(truth) {
      expect is_near(fitted.get(field), truth, percent)
    } else {
      expect fitted.get(field) is none
    }
  }

  expect (fitted.loss_start else 0) == 0 and fitted.outage_every is none and fitted.reorder == 0
}

test "wifi that scans for networks is recovered to within a tenth" {
  expect_like(profile_of(trace_of(scanning, each(1, 3, 31), game(600, 1))), scanning, 10)
}

test "long or frequent stalls are recovered, on a slow line, a small queue or no bottleneck" {
  link = each(
    Profile { ..scanning, stall_length: 2 * second },
    Profile { ..scanning, stall_every: 700_000 },
    Profile { ..scanning, stall_every: 2_100_000, rate: 300_000 },
    Profile { ..scanning, queue: 8000 },
    Profile { ..scanning, rate: none, queue: none },
  )
  seed = each(1..=3)
  expect_like(profile_of(trace_of(link, seed, game(150, seed))), link, 10)
}

test "drift and stalls are both left out of the delays" {
  records = with_drift(trace_of(scanning, 1, game(150, 1)), each(400, -50))

  // Taking a share of each send time off swaps some packets that arrived together.
  expect_like(Profile { ..profile_of(records), reorder: 0 }, scanning, 10)
}

test "a link that's never idle isn't slowed by its stalls" {
  link = Profile { ..scanning, stall_every: 2 * second, queue: each(30_000, 120_000) }
  fitted = profile_of(trace_of(link, each(1..=3), evenly(10_000, 3000, 1000), stall_at: second))
  expect_like(fitted, link, 25)
  expect is_near(fitted.rate, 2_000_000, 1)
}

test "the rate and the queue may show only as the packets catch up" {
  link = Profile { ..scanning, stall_every: 2_010_000, queue: 2100 }
  fitted = profile_of(trace_of(link, each(1..=3), evenly(3000, 20_000, 200)))
  expect_like(fitted, link, 10)
}

test "stalls and holds aren't taken for each other" {
  link = Profile { ..scanning, reorder: 100_000, reorder_delay: each(25_000, 200_000, 300_000) }
  fitted = profile_of(trace_of(link, 1, game(150, 1)))
  expect is_near(fitted.reorder_delay, link.reorder_delay else 0, 1)
    and is_near(fitted.reorder, 100_000, 10)
  expect_like(Profile { ..fitted, reorder: 0 }, link, 10)
}

test "a receiver's clock may start at 0 as a stall ends" {
  records = trace_of(scanning, 1, game(60, 1), stall_at: 0)
  start = records[0].arrived else never
  shifted =
    records.map(record => Record { ..record, arrived: record.arrived.map(time => time - start) })
  expect profile_of(shifted) == Profile { ..profile_of(records), delay: none }
}

fn with_stalls(link: Profile, seed: Int) -> Profile {
  var rng = random.stream(seed, 2)
  length = any_scale(edit rng, 160_000, 600_000)
  Profile {
    ..link,
    stall_every: length * any_scale(edit rng, 300, 800) / 100,
    stall_length: length,
  }
}

test "made-up links' stalls are recovered, and their overflows aren't called anything else" {
  var missed_overflows = List<Int>(), wrong_rate = List<Int>(), wrong_stalls = List<Int>()
  for seed in 0..200 {
    link = with_stalls(made_up_link(seed).0, seed)
    packets = if seed % 2 == 0 { game(30, seed) } else { of_all_sizes(5000, 6000, seed) }
    found = fit.diagnose(trace_of(link, seed, packets))
    for at, fate in fates_of(link, seed, packets) {
      if fate is :lost(:queue) and found.causes[at] != :queue { missed_overflows.push_unique(seed) }
    }

    // An outage can hide a stall, or a part of one.
    Profile { rate, stall_every, stall_length, .. } = found.profile
    if rate is not none and not is_near(rate, link.rate else 0, 20) { wrong_rate.push(seed) }
    if not is_near(stall_every, link.stall_every else 0, 30)
        or not is_near(stall_length, link.stall_length else 0, 15) {
      wrong_stalls.push(seed)
    }
  }

  expect (missed_overflows, wrong_rate, wrong_stalls) == ([], [], [])
}
