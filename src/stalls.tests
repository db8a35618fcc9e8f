import random
import ./fit
import ./link { Loss }
import ./profile { Field, Profile }
import ./reordering
import ./samples {
  any_scale, at_50_hz, cafe, clean, evenly, fates_of, game, is_near, made_up_link, of_all_sizes,
  quiet_link, records_of, their_size, trace_of, with_bursts_behind, with_drift, with_extra_delay,
  with_freezes, with_losses,
}
import ./trace { Packet, max_time, second }

fn stalls_in(records: [Record]) -> Stalls { fit.diagnose(records).stalls }

// Adds to the delay of each packet that was sent in this time.
fn with_step(records: [Record], from: Int, to: Int, step: Int) -> List<Record> {
  with_extra_delay(records, sent => if from <= sent < to { step } else { 0 })
}

test "the stalls' period and length are averages, worked by hand" {
  expect stalls_in(with_freezes(at_50_hz(4), [(second, 200_000), (3 * second, 400_000)]))
    == Stalls { count: 2, longest: 400_000, period: 2 * second, length: 300_000 }
}

test "a stall lasts at least 100 ms" {
  (length, count) = each((99_999, 0), (100_000, 1))
  expect stalls_in(with_freezes(at_50_hz(4), [(second, length)])).count == count

  // In so short a trace, the stall is most of what passes for jitter at first.
  expect stalls_in(with_freezes(at_50_hz(1)[..15], [(100_000, length)])).count == count
}

test "a stall delays at least 3 packets" {
  (length, count) = each((400_000, 0), (400_001, 1))
  records = trace_of(Profile { delay: 20_000 }, 1, evenly(100, 200_000, 200))
  expect stalls_in(with_freezes(records, [(second, length)])).count == count
}

test "an outage, a held packet and a pause aren't stalls" {
  lossy = with_losses(at_50_hz(4)[..176], sent => 500_000 <= sent < 900_000)
  records = with_step(lossy, 1_400_000, 1_400_001, 300_000)
  expect fit.diagnose(records.filter(record => not (2_000_000 < record.sent < 2_500_000))).profile
    == Profile {
      delay: 20_000,
      jitter: 0,
      outage_every: 3_500_000,
      outage_length: 400_000,
      loss_start: 0,
      reorder: 7752,
      reorder_delay: 300_000,
    }
}

test "a step in the delay isn't a stall, even in a download, or if it's undone later" {
  link = Profile { delay: 20_000, jitter: each(0, 5000), rate: each(none, some(2_000_000)) }
  (from, to) = (each(4_500_000, 5_003_000), each(7, 15, 99) * second)
  expect stalls_in(with_step(trace_of(link, 1, game(20, 1)), from, to, each(150_000, 900_000)))
    == Stalls {}
}

test "a step on a lossy link isn't a stall at a bottleneck that's never idle" {
  link = Profile {
    jitter: each(0, 1000, 10_000),
    loss_start: each(100_000, 300_000),
    loss_end: 900_000,
  }

  seed = each(1..=5)
  records = trace_of(link, seed, game(20, seed, largest_download: 0))
  stepped = with_step(records, 8 * second, 99 * second, each(300_000, second))
  lateness = reordering.lateness(stepped)
  expect timing_of(stepped, lateness)
    == bottleneck.estimate(Arrivals { records: stepped, lateness })
}

test "a step that's undone while the link is busy isn't a stall" {
  records =
    trace_of(Profile { jitter: 100, rate: 2_000_000, queue: 200_000 }, 1, evenly(7000, 3000, 1000))
  expect stalls_in(with_step(records, 5 * second, 10 * second, 300_000)) == Stalls {}
}

test "a step doesn't hide a stall, or add to it" {
  stalled = with_freezes(at_50_hz(20), [(each(5, 15) * second, 300_000)])
  expect stalls_in(with_step(stalled, 10 * second, 99 * second, each(30_000, second)))
    == Stalls { count: 1, longest: 300_000, period: 20 * second, length: 300_000 }
}

test "a stall that the trace begins or ends in isn't measured" {
  ends = [(0, 500_000), (9_700_000, 500_000)]
  expect stalls_in(with_freezes(at_50_hz(10), ends)) == Stalls {}
  expect stalls_in(with_freezes(at_50_hz(10), ends + [(5 * second, 200_000)]))
    == Stalls { count: 1, longest: 200_000, period: 10 * second, length: 200_000 }
}

test "a pause counts for a second, or for as long as the longest stall" {
  (length, pause) = each((300_000, second), (2 * second, 2 * second))
  records = at_50_hz(100).filter(record => not (20 * second < record.sent < 90 * second))
  expect stalls_in(with_freezes(records, [(second, length)])).period == 30 * second + pause
}

test "heavy jitter and slow links halt the arrivals too, but aren't stalls" {
  link = each(
    Profile { jitter: 150_000 },
    Profile { jitter: 400_000 },
    Profile { jitter: 2_000_000 },
    Profile { jitter: 1000, rate: 60_000 },
  )
  seed = each(1..=5)
  packets = of_all_sizes(2000, each(16_667, 50_000, 120_000), seed)
  expect stalls_in(trace_of(link, seed, packets)) == Stalls {}
}

test "heavy jitter that shuffles most packets isn't a stall" {
  (seed, spread) = (each(1..=5), each(180_000, 400_000))
  var records =
    trace_of(Profile { outage_every: 5 * second, outage_length: 500_000 }, seed, game(60, seed))
  var rng = random.new(seed)
  for edit record in records {
    record.arrived = record.arrived.map(time => time + rng.below(spread))
  }

  expect stalls_in(records) == Stalls {}
}

test "long holds aren't stalls, even if the packets behind them are lost" {
  link = Profile {
    jitter: 1000,
    outage_every: second,
    outage_length: 400_000,
    reorder: 400_000,
    reorder_delay: each(150_000, 350_000),
  }

  seed = each(1..=5)
  expect stalls_in(trace_of(link, seed, game(60, seed))) == Stalls {}
}

test "the gap that packets leave if they're lost behind the bottleneck isn't a stall" {
  var records = trace_of(Profile { jitter: 1000, rate: 2_000_000 }, 1, game(60, 1))
  var large = 0
  for edit record in records {
    if record.size < 1200 { continue }
    large += 1
    if large % 400 >= 370 { record.arrived = none }
  }

  expect stalls_in(records) == Stalls {}
}

test "the link's stalls are recovered" (seed: u8) {
  link = Profile { jitter: 1000, rate: 2_000_000, stall_every: 10_300_000, stall_length: 300_000 }
  found = stalls_in(trace_of(link, seed, game(120, seed)))
  expect is_near(found.period, 10_300_000, 10) and is_near(found.length, 300_000, 5)
}

const slow_line = Profile { ..quiet_link, rate: 2_000_000, queue: 64_000 }

fn regular_freezes(period: Int, length: Int) -> List<(Int, Int)> {
  List.filled_by(60 * second / period - 1, at => ((at + 1) * period, length))
}

test "a freeze's delay isn't jitter, worked by hand" {
  records = with_freezes(at_50_hz(4), [(second, 200_000), (3 * second, 400_000)])
  expect fit.diagnose(records).profile == Profile {
    delay: 20_000,
    jitter: 0,
    loss_start: 0,
    reorder: 0,
    stall_every: 2 * second,
    stall_length: 300_000,
  }
}

test "a freeze's delay isn't jitter if the trace begins or ends in it" {
  records = with_freezes(at_50_hz(2), [each((0, second), (1_200_000, second))])
  expect fit.diagnose(records).profile == clean
}

test "freezes behind the bottleneck leave its rate, queue and jitter as they were" {
  (seed, period) = (each(1..=3), each(730_000, 5_100_000))
  link = Profile { ..slow_line, rate: each(2_000_000, 20_000_000), queue: 40_000 }
  fitted = fit.diagnose(
    with_freezes(trace_of(link, seed, game(60, seed)), regular_freezes(period, 300_000))
  ).profile
  expect is_near(fitted.rate, link.rate else 0, 2) and is_near(fitted.queue, 40_000, 5)
  expect is_near(fitted.delay, 20_000, 1) and is_near(fitted.jitter, 1000, 15)
  expect is_near(fitted.stall_every, 60 * second / regular_freezes(period, 300_000).size, 1)
    and is_near(fitted.stall_length, 300_000, 5)
  expect fitted.loss_start == 0 and fitted.reorder == 0
}

test "a freeze isn't a hold, even if jitter shuffles the packets that catch up" (seed: u8) {
  var records = with_freezes(at_50_hz(60), regular_freezes(5 * second, 300_000))
  var rng = random.new(seed)
  for edit record in records {
    record.arrived = record.arrived.map(time => time + rng.below(1000))
  }

  fitted = fit.diagnose(records).profile
  expect is_near(fitted.stall_every, 60 * second / 11, 1)
    and is_near(fitted.stall_length, 300_000, 1)

  // The shuffling is reordering, so the jitter's spread is shared with a short hold.
  expect is_near((fitted.reorder_delay else 0) + (fitted.jitter else 0), 1000, 10)
}

const scanning = Profile { ..slow_line, stall_every: 10_300_000, stall_length: 300_000 }

fn expect_like(fitted: Profile, link: Profile, percent: Int) {
  for field in [
    Field.delay_us,
    :jitter_us,
    :rate_bits_per_s,
    :queue_bytes,
    :stall_every_us,
    :stall_length_us,
  ] {
    if link.get(field) is some(truth) {
      expect is_near(fitted.get(field), truth, percent)
    } else {
      expect fitted.get(field) is none
    }
  }

  expect (fitted.loss_start else 0) == 0 and fitted.outage_every is none and fitted.reorder == 0
}

test "wifi that scans for networks is recovered to within a tenth" {
  expect_like(fit.diagnose(trace_of(scanning, each(1, 3, 31), game(600, 1))).profile, scanning, 10)
}

test "long or frequent stalls are recovered, on a slow line, a small queue or no bottleneck" {
  link = each(
    Profile { ..scanning, stall_length: 2 * second },
    Profile { ..scanning, stall_every: 700_000 },
    Profile { ..scanning, stall_every: 2_100_000, rate: 300_000 },
    Profile { ..scanning, queue: 8000 },
    Profile { ..scanning, rate: none, queue: none },
  )
  seed = each(1..=3)
  expect_like(fit.diagnose(trace_of(link, seed, game(150, seed))).profile, link, 10)
}

test "drift and stalls are both left out of the delays" {
  records = with_drift(trace_of(scanning, 1, game(150, 1)), each(400, -50))

  // Taking a share of each send time off swaps some packets that arrived together.
  expect_like(Profile { ..fit.diagnose(records).profile, reorder: 0 }, scanning, 10)
}

test "a link that's never idle isn't slowed by its stalls" {
  link = Profile { ..scanning, stall_every: 2 * second, queue: each(30_000, 120_000) }
  fitted =
    fit.diagnose(trace_of(link, each(1..=3), evenly(10_000, 3000, 1000), stall_at: second)).profile
  expect_like(fitted, link, 25)
  expect is_near(fitted.rate, 2_000_000, 1)
}

test "the rate and the queue may show only as the packets catch up" {
  link = Profile { ..scanning, stall_every: 2_010_000, queue: 2100 }
  fitted = fit.diagnose(trace_of(link, each(1..=3), evenly(3000, 20_000, 200))).profile
  expect_like(fitted, link, 10)
}

test "stalls and holds aren't taken for each other" {
  link = Profile { ..scanning, reorder: 100_000, reorder_delay: each(25_000, 200_000, 300_000) }
  fitted = fit.diagnose(trace_of(link, 1, game(150, 1))).profile
  expect is_near(fitted.reorder_delay, link.reorder_delay else 0, 1)
    and is_near(fitted.reorder, 100_000, 10)
  expect_like(Profile { ..fitted, reorder: 0 }, link, 10)
}

test "a receiver's clock may start at 0 as a stall ends" {
  records = trace_of(scanning, 1, game(60, 1), stall_at: 0)
  start = records[0].arrived else never
  shifted =
    records.map(record => Record { ..record, arrived: record.arrived.map(time => time - start) })
  expect fit.diagnose(shifted).profile == Profile { ..fit.diagnose(records).profile, delay: none }
}

fn causes_in(records: [Record]) -> List<Loss> {
  fit.diagnose(records).causes.filter_map(loss => loss)
}

test "a freeze that fills a buffer loses packets to a queue, even if no rate shows" {
  // The buffer holds 10 packets, or too few for the freeze to be counted as a stall.
  (room, count) = each((10, 1), (2, 0), (1, 0))
  stalled = with_freezes(at_50_hz(10), [(second, second)])
  records = with_losses(stalled, sent => second + room * 20_000 <= sent < 2 * second)
  expect causes_in(records) == List.filled(50 - room, Loss.queue)
  expect stalls_in(records).count == count
}

test "a freeze loses packets to a queue if the trace ends in it, or it's behind a deeper queue" {
  var records = with_freezes(trace_of(slow_line, 1, game(each(30, 60), 1)), [(29_500_000, second)])
  records = with_losses(records, sent => 29_700_000 <= sent < 30_490_000)
  expect causes_in(records).all(loss => loss == :queue)
}

test "a stall loses packets to a queue even if the trace shows only its last moments" {
  link = Profile { ..scanning, queue: 6000, stall_every: 2 * second }
  records =
    trace_of(link, 1, of_all_sizes(5000, 4000, 1), stall_at: each(1_730_000, 1_760_000, 1_790_000))
  expect causes_in(records).all(loss => loss == :queue)
}

test "an outage or a burst that a stall had room for isn't the queue's" {
  stalled = with_freezes(at_50_hz(10), [(second, 500_000), (5 * second, 500_000)])
  records =
    with_losses(stalled, sent => 1_200_000 <= sent < 1_240_000 or 5_200_000 <= sent < 6 * second)
  expect causes_in(records) == List.filled(2, Loss.random) + List.filled(40, Loss.outage)
}

table Event   | gap: Int           | size: Int | halt: Int           | is_lost: Bool {
  ticks       | 20_000             | 100       | 0                   | false
  download    | 0                  | 65_535    | 0                   | false
  losses      | 20_000             | 1         | 0                   | true
  freeze      | 20_000             | 100       | 150_000             | false
  long_freeze | 1                  | 1         | 100_000_000_000_000 | false
  pause       | 10_000_000_000_000 | 1000      | 0                   | false
}

type Events = List<Event> where it.size <= 12

test "any mix of freezes gives a profile that loads, even at the end of time" (
  events: Events,
  is_late: Bool,
) {
  var records = List<Record>(), now = 0, free_at = 0
  for event in events {
    free_at = max(free_at, now) + event.halt
    for _ in 0..10 {
      now += event.gap
      if not event.is_lost { free_at = max(free_at, now) + event.size * 4 }
      records.push(Record {
        sent: now,
        size: event.size,
        arrived: if event.is_lost { none } else { free_at },
      })
    }
  }

  if is_late {
    for edit record in records {
      record.sent += max_time - now
      record.arrived = record.arrived.map(time => time + max_time - free_at)
    }
  }

  found = fit.diagnose(records)
  expect profile.decode(profile.encode(found.profile)) == found.profile

  // Stalls that were found are saved, unless they're too long for the time watched.
  if found.stalls.count == 0 {
    expect found.profile.stall_length is none
  } else if found.stalls.count * (found.stalls.longest + 1) <= pauses.active_span(records) {
    expect found.profile.stall_length is not none
  }
}

test "stalls that a queue drains through in a pause may leave no period that could load" {
  // All but the last of these are sent at once. The pause counts for only a second.
  packets = evenly(100, 0, 1000) + [Packet { sent: 60 * second, size: 1000 }]
  link = Profile { rate: 800_000, stall_every: 600_000, stall_length: 400_000 }
  found = stalls_in(trace_of(link, 1, packets, stall_at: 200_000))
  expect found.count == 4 and found.period is none and found.length is none
}

// Ticks at 25 Hz for 36 s, with a small download and a stall every 3 s. In these seconds, an outage
// follows the stall's first packet.
fn with_outages_in_stalls(starts: [Int]) -> List<Record> {
  var packets = evenly(901, 40_000, 100)
  for start in 10_000..36 * second by 3 * second {
    packets += evenly(6, 100, 1000).map(packet => Packet { ..packet, sent: packet.sent + start })
  }

  link = Profile { delay: 25_000, rate: 2_000_000, stall_every: 3 * second, stall_length: 200_000 }
  records = trace_of(link, 1, packets.sorted_by(packet => packet.sent), stall_at: second)
  with_losses(records, sent => starts.any(start => 0 < sent - start * second <= second))
}

test "the wait in a stall that an outage hides isn't a full queue's" {
  records = with_outages_in_stalls([7, 16, 25])
  expect causes_in(records) == List.filled(75, Loss.outage)
  expect fit.diagnose(records).profile == Profile {
    delay: 25_000,
    jitter: 0,
    rate: 2_000_000,
    outage_every: 12 * second,
    outage_length: second,
    loss_start: 0,
    reorder: 0,
    stall_every: 4 * second,
    stall_length: 200_000,
  }
}

test "the wait in a stall gives the queue no size if outages hide every stall" {
  records = with_outages_in_stalls(List.filled_by(12, at => 1 + 3 * at))
  expect fit.diagnose(records).profile.queue is none
}

test "an hour of stalls, outages and bursts gives no size to a queue that never overflowed" {
  link = Profile { ..cafe, queue: 4_000_000, stall_every: 3_100_000, stall_length: 200_000 }
  found = fit.diagnose(trace_of(link, 1, game(3600, 1, largest_download: 10, tick_rate: 30)))
  expect found.profile.queue is none and not found.causes.has(:queue)
}

// Each stall delays only a few of the ticks, so losses often hide one.
fn made_up_stalls(seed: Int) -> (Profile, List<Packet>) {
  var rng = random.stream(seed, 3)
  link = Profile {
    delay: 25_000,
    jitter: any_scale(edit rng, 1, 10_000),
    rate: any_scale(edit rng, 1_000_000, 20_000_000),
    stall_every: any_scale(edit rng, 2 * second, 5 * second),
    stall_length: any_scale(edit rng, 180_000, 400_000),
  }

  (link, game(300, seed, largest_download: 10, tick_rate: rng.between(20, 60)))
}

test "made-up links with stalls and losses are given no queue if they never overflow" {
  var given_size = List<Int>(), blamed = List<Int>()
  for seed in 0..100 {
    (lossless, packets) = made_up_stalls(seed)
    link = Profile {
      ..lossless,
      outage_every: 5 * second,
      outage_length: if seed % 3 == 0 { 0 } else { second },
      loss_start: if seed % 3 == 1 { 0 } else { 20_000 },
      loss_end: 300_000,
    }

    records = trace_of(link, seed, packets)
    found = fit.diagnose(records)
    if found.profile.queue is not none { given_size.push(seed) }

    // As in any trace, a loss that needed more room than every delivery is suspect.
    if 50 * found.causes.count(loss => loss == :queue) > count_lost(records) { blamed.push(seed) }
  }

  expect (given_size, blamed) == ([], [])
}

test "overflows that hide their own stall are still the queue's" {
  var missed = List<Int>()
  for seed in 0..100 {
    (link, packets) = made_up_stalls(seed)
    records = trace_of(Profile { ..link, queue: 400 + 10 * seed }, seed, packets)
    if causes_in(records).any(loss => loss != :queue) { missed.push(seed) }
  }

  expect missed == []
}

test "the wait in someone else's queue between two stalls isn't a hidden stall" {
  link = Profile {
    ..slow_line,
    jitter: 20,
    queue: 250_000,
    stall_every: 2_008_000,
    stall_length: 230_000,
  }

  seed = each(1..=5)
  var packets = evenly(12_000, 5000, 1200)
  for time in 20 * second..30 * second by 7000 {
    packets.push(Packet { sent: time + 1, size: their_size })
  }

  packets.sort_by(packet => packet.sent)
  records = trace_of(link, seed, packets).filter(record => record.size != their_size)
  expect is_near(fit.diagnose(records).profile.queue, 250_000, 5)
  expect causes_in(records).all(loss => loss == :queue)
}

fn with_stalls(link: Profile, seed: Int) -> Profile {
  var rng = random.stream(seed, 2)
  length = any_scale(edit rng, 160_000, 600_000)
  Profile {
    ..link,
    stall_every: length * any_scale(edit rng, 300, 800) / 100,
    stall_length: length,
  }
}

test "made-up links' stalls are recovered, and their overflows aren't called anything else" {
  var missed_overflows = List<Int>(), wrong_rate = List<Int>(), wrong_stalls = List<Int>()
  for seed in 0..200 {
    link = with_stalls(made_up_link(seed).0, seed)
    packets = if seed % 2 == 0 { game(30, seed) } else { of_all_sizes(5000, 6000, seed) }
    found = fit.diagnose(trace_of(link, seed, packets))
    for at, fate in fates_of(link, seed, packets) {
      if fate is :lost(:queue) and found.causes[at] != :queue { missed_overflows.push_unique(seed) }
    }

    // An outage can hide a stall, or a part of one.
    Profile { rate, stall_every, stall_length, .. } = found.profile
    if rate is not none and not is_near(rate, link.rate else 0, 20) { wrong_rate.push(seed) }
    if not is_near(stall_every, link.stall_every else 0, 30)
        or not is_near(stall_length, link.stall_length else 0, 15) {
      wrong_stalls.push(seed)
    }
  }

  expect (missed_overflows, wrong_rate, wrong_stalls) == ([], [], [])
}

test "made-up links with no stalls are given none" {
  seed = each(0..200)
  (line, packets) = made_up_link(seed)
  fates = each(fates_of(line, seed, packets), with_bursts_behind(line, seed, packets))
  expect fit.diagnose(records_of(packets, fates)).stalls == Stalls {}
}
