import random
import ./link { Fate }
import ./profile { Profile }
import ./samples {
  RateChange, any_scale, at_50_hz, clean, evenly, fates_of, game, is_near, made_up_link,
  of_all_sizes, quiet_link, records_of, seconds, spliced, their_size, to_whole_milliseconds,
  trace_of, with_drift, with_freezes, with_losses, with_other_traffic, with_rate_change,
}
import ./ticks
import ./trace { Packet, second }

test "however little of an outage a stretch has, it isn't random loss, and isn't measured" {
  records = with_losses(at_50_hz(10), sent => sent / second is 2 | 7)
  (early, late) = (each(0, 1, 4, 9, 50), each(0, 1, 4, 9, 50))
  chosen = Stretch { from: 3 * second - early * 20_000, until: 7 * second + late * 20_000 }
  found = diagnose(records, chosen)
  expect found.profile == clean
  expect found.causes.count(loss => loss == :outage) == early + late
  expect found.count_left_out(chosen.of(records)) == early + late
}

test "a stretch's whole outages are measured over its own time, less those at its ends" {
  records = with_losses(at_50_hz(20), sent => sent / second is 2 | 7 | 12 | 15)
  (from, until, period) = each(
    (5_000_000, 10_000_001, 5_000_000),
    (2_960_000, 10_000_001, 7_020_000),
    (5_000_000, 12_040_001, 7_000_000),
  )
  expect diagnose(records, Stretch { from, until }).profile
    == Profile { ..clean, outage_every: period, outage_length: second }
}

test "a burst that a stretch cuts counts only for its own packets" {
  var records = at_50_hz(4)
  for edit record in records[48..52] { record.arrived = none }
  for edit record in records[148..153] { record.arrived = none }

  // Of its 96 deliveries, one is followed by a loss. Of the 3 losses before its last, one isn't.
  chosen = Stretch { from: second, until: 3 * second }
  found = diagnose(records, chosen)
  expect found.profile == Profile { ..clean, loss_start: 10_417, loss_end: 333_334 }
  expect found.causes.count(loss => loss == :random) == 4 and count_lost(chosen.of(records)) == 4
}

test "however little of a stall a stretch has, it isn't jitter, and isn't measured" {
  records = with_freezes(at_50_hz(6), [(2_000_000, 400_000), (3_000_000, 400_000)])
  (early, late) = (each(0, 1, 4, 9, 20), each(0, 1, 2, 9, 20))
  chosen = Stretch { from: 2_400_000 - early * 20_000, until: 3_000_000 + late * 20_000 }
  found = diagnose(records, chosen)
  expect found.profile == clean and found.stalls.count == 0
}

test "a stretch that's all in one stall shows no delay or jitter" {
  records = with_freezes(at_50_hz(6), [(2_000_000, 400_000)])
  expect diagnose(records, Stretch { from: 2_100_000, until: 2_300_000 }).profile == Profile {}
}

test "a stretch's whole stalls are measured, though it begins and ends in others" {
  freezes = [(1_000_000, 500_000), (2_000_000, 200_000), (3_000_000, 500_000)]
  found =
    diagnose(with_freezes(at_50_hz(6), freezes), Stretch { from: 1_200_000, until: 3_200_001 })
  expect found.profile == Profile { ..clean, stall_every: 2 * second, stall_length: 200_000 }
  expect found.stalls.count == 1 and found.stalls.longest == 200_000
}

const narrow = Profile { ..quiet_link, rate: 2_000_000, queue: 30_000 }

fn expect_like_narrow(found: Diagnosis) {
  Profile { delay, jitter, rate, queue, loss_start, .. } = found.profile
  expect is_near(delay, 20_000, 2) and is_near(jitter, 1000, 25)
  expect is_near(rate, 2_000_000, 1) and is_near(queue, 30_000, 5)
  expect found.causes.has(:queue) and not found.causes.has(:random) and (loss_start else 0) == 0
}

test "a stretch that begins in a download finds the queue that's already there" {
  packets = game(20, 1)
  fates = fates_of(narrow, 1, packets)
  overflow = packets[fates.find(:lost(:queue)) else never].sent
  from = overflow - each(0, 100, 1000, 2400)
  expect_like_narrow(diagnose(records_of(packets, fates), Stretch { from, until: from + second }))
}

test "a stretch in a flood finds the queue that's kept full" {
  records = trace_of(narrow, 1, evenly(10_000, each(2400, 4000), 1200))
  expect_like_narrow(diagnose(records, Stretch { from: 10 * second, until: 11 * second }))
}

test "a stretch finds the queue that it begins with if the link is slower than elsewhere" {
  fast = Profile { delay: each(20_000, 5000), jitter: 300, rate: 20_000_000, queue: 90_000 }
  packets = if each(true, false) { game(60, 1) } else { evenly(15_000, 4000, 1200) }
  slow = trace_of(narrow, 1, packets.filter(packet => 20 * second <= packet.sent < 30 * second))
  usual = trace_of(fast, 1, packets)
  records = usual.filter(record => record.sent < 20 * second)
    + slow
    + usual.filter(record => record.sent >= 30 * second)
  from = (slow.first_where(record => record.arrived is none) else never).sent
  expect_like_narrow(diagnose(records, Stretch { from, until: 29 * second }))
}

test "a rate and a queue that show only outside the stretch are unknown" {
  records = trace_of(narrow, 1, game(20, 1))
  fitted = diagnose(records, Stretch { from: 4 * second, until: 5 * second }).profile
  expect fitted.rate is none and fitted.queue is none and fitted.loss_start == 0
}

test "a queue that overflowed only before the stretch has no size in it" {
  records = trace_of(narrow, 1, game(20, 1))
  first = records.find_where(record => record.arrived is none) else never
  from = records[first].sent + 40_000
  fitted = diagnose(records, Stretch { from, until: from + second }).profile
  expect is_near(fitted.rate, 2_000_000, 1) and is_near(fitted.delay, 20_000, 2)
  expect fitted.queue is none and fitted.loss_end is none
}

test "a queue that has stood since the rate was another hides the delay and its own size" {
  packets = of_all_sizes(20_000, 2000, 1)
  slower = Profile { ..narrow, rate: 1_000_000 }
  records = records_of(packets, spliced(narrow, slower, [seconds(30, 40)], 1, packets))
  found = diagnose(records, Stretch { from: 32 * second, until: 38 * second })
  expect found.profile.delay is none and found.profile.queue is none
  expect is_near(found.profile.rate, 1_000_000, 2) and not found.causes.has(:random)
}

// Each stretch begins or ends at an overflow that the whole trace's fit finds.
test "a stretch of a made-up link calls no overflow random or an outage" {
  set_time_limit(120s)
  var missed = List<Int>(), tried = 0
  for seed in 0..200 {
    var rng = random.stream(seed, 3)
    (line, packets) = made_up_link(seed)
    link = Profile {
      ..line,
      stall_every: 3 * second,
      stall_length: if rng.chance(0.3) { 300_000 } else { 0 },
    }

    fates = fates_of(link, seed, packets)
    records = records_of(packets, fates)
    causes = fit.diagnose(records).causes
    overflows = List
      .filled_by(packets.size, at => at)
      .filter(at => fates[at] is :lost(:queue) and causes[at] == :queue)
    time = packets[rng.choice(overflows) else continue].sent
    length = any_scale(edit rng, 10_000, 10 * second)
    chosen = if rng.chance(0.5) {
      Stretch { from: time, until: time + length }
    } else {
      Stretch { from: max(time - length, 0), until: time + 1 }
    }

    (first, end) = chosen.bounds(records)
    found = diagnose(records, chosen)
    tried += 1
    if overflows.any(at => first <= at < end and found.causes[at - first] != :queue) {
      missed.push(seed)
    }
  }

  expect tried > 100 and missed == []
}

test "a stretch in a queue that someone else keeps full has no random loss" {
  link = Profile { delay: 20_000, jitter: 1000, rate: 4_000_000, queue: each(60_000, 200_000) }
  seed = each(1..=5)
  packets = with_other_traffic(evenly(3000, 20_000, 1200), seconds(20, 30), seed)
  records = trace_of(link, seed, packets).filter(record => record.size != their_size)
  found = diagnose(records, Stretch { from: 24 * second, until: 28 * second })
  expect found.causes.has(:queue) and not found.causes.has(:random)
}

test "bad minutes have random losses, whatever else is worse in them" {
  usual = Profile { delay: 20_000, jitter: 1000, rate: each<profile.Rate?>(none, 8_000_000) }
  lossy = Profile { ..usual, loss_start: 50_000, loss_end: 400_000 }
  bad = each(
    Profile { ..lossy, jitter: 30_000 },
    Profile { ..lossy, delay: 25_000 },
    Profile { ..lossy, delay: 200_000, jitter: 8000 },
    Profile { ..lossy, delay: 60_000, rate: 2_000_000 },
  )
  packets = game(300, 1)
  records = records_of(packets, spliced(usual, bad, [seconds(60, 180)], 1, packets))
  chosen = Stretch { from: each(60 * second, 91_005_000), until: 180 * second }
  found = diagnose(records, chosen)

  // As in any trace, a loss that needed more room than every delivery is suspect.
  expect 100 * found.count_left_out(chosen.of(records)) <= count_lost(chosen.of(records))
  expect is_near(found.profile.loss_start, 50_000, 10)
    and is_near(found.profile.loss_end, 400_000, 10)
  expect is_near(found.profile.delay, bad.delay else 0, 1) and found.profile.reorder == 0
}

test "the drift since the trace began isn't part of a stretch's delay" {
  records = with_drift(trace_of(narrow, 1, game(300, 1)), each(400, -400))
  chosen = Stretch { from: 280 * second, until: each(290 * second, 300 * second) }
  found = diagnose(records, chosen)
  expect_like_narrow(found)
  expect is_near(
    chosen.of(records).filter_map(record => found.drift.delay_of(record)).min(),
    20_500,
    3,
  )
}

test "a stretch's last packet is reordered if one after the stretch overtook it" {
  var records = at_50_hz(4)
  records[99].arrived = records[99].sent + 70_000
  found = diagnose(records, Stretch { from: second, until: 2 * second })
  expect found.overtaken == 1
  expect found.profile == Profile { ..clean, reorder: 20_409, reorder_delay: 50_000 }
  expect diagnose(records, Stretch { from: 2 * second }).profile == clean
}

test "a stretch's last packet isn't reordered if the delay just drops as it ends" {
  (usual, slow) = (Profile { delay: 20_000 }, Profile { delay: 90_000 })
  packets = evenly(201, 20_000, 200)
  records = records_of(packets, spliced(usual, slow, [seconds(1, 2)], 1, packets))
  expect diagnose(records, Stretch { from: second, until: 2 * second }).profile
    == Profile { ..clean, delay: 90_000 }
}

test "stalls at the bottleneck that a stretch cuts are neither measured nor taken for anything else" {
  link = Profile { ..narrow, stall_every: 4_300_000, stall_length: 400_000 }
  records = trace_of(link, 1, game(30, 1), stall_at: 900_000)  // The first one meets a download.
  chosen = Stretch {
    from: 900_000 + each(0, 105_000, 390_000),
    until: 13_800_000 + each(20_000, 390_000),
  }

  found = diagnose(records, chosen)
  expect_like_narrow(found)
  expect found.stalls.count == 2 and is_near(found.profile.stall_length, 400_000, 5)
}

test "a stretch of a link that never catches up after a stall gets that link, worked by hand" {
  link = Profile {
    delay: 25_000,
    jitter: 0,
    rate: 80_000,
    queue: 6000,
    reorder: 0,
    stall_every: 4 * second,
    stall_length: 300_000,
  }

  var packets = ticks.every_20_ms(ticks.beside_stalls)
  packets[412].sent -= 10  // It then overflows by a tenth of a byte, which shows the queue's size.
  records = trace_of(link, 1, packets, stall_at: 2_015_000)
  expect diagnose(records, Stretch { from: 4 * second }).profile == link
}

test "a queue that has been full since the rate doubled hides the delay, worked by hand" {
  link = Profile { delay: 25_000, rate: 80_000, queue: 6000 }
  doubled = RateChange { from: 4 * second, until: 99 * second, rate: 160_000 }
  records = with_rate_change(link, doubled, 1, ticks.every_20_ms(ticks.flood))
  expect diagnose(records, Stretch { from: 6 * second, until: 10 * second }).profile
    == Profile { jitter: 0, rate: 160_000, reorder: 0 }
}

test "a minute or two seconds of a link that downloads keep busy get about that link" {
  busy = Profile { delay: 25_000, jitter: 3000, rate: 500_000, queue: 256_000 }
  link = each(busy, Profile { ..busy, stall_every: 10_300_000, stall_length: 300_000 })
  (from, until) = each((180, 240), (210, 212))
  records = trace_of(link, 1, game(300, 1, largest_download: 500))
  fitted = diagnose(records, Stretch { from: from * second, until: until * second }).profile
  expect is_near(fitted.delay, 25_000, 10) and is_near(fitted.jitter, 3000, 35)
  expect is_near(fitted.rate, 500_000, 1)
  expect is_near(fitted.queue, 256_000, 2) or (until - from == 2 and fitted.queue is none)
}

// A link with a queue of 20 packets or more, and 40 s of traffic that's too much for twice its
// rate.
fn made_up_flood(edit rng: random.Rng, seed: Int) -> (Profile, List<Packet>) {
  rate = any_scale(edit rng, 300_000, 1_500_000)
  link = Profile {
    delay: any_scale(edit rng, 10_000, 100_000),
    jitter: any_scale(edit rng, 1, 3000) - 1,
    rate,
    queue: any_scale(edit rng, 24_000, 100_000),
  }

  sent_rate = rate * rng.between(22, 40) / 10
  gap = (if seed % 2 == 0 { 1200 } else { 730 }) * 8 * second / sent_rate
  count = 40 * second / gap
  (link, if seed % 2 == 0 { evenly(count, gap, 1200) } else { of_all_sizes(count, gap, seed) })
}

// Whether it has about this link's timing and queue, known or not, and only overflows.
fn is_like(found: Diagnosis, link: Profile) -> Bool {
  Profile { delay, jitter, rate, queue, .. } = found.profile
  noise = 2 * (link.jitter else 0) + 50
  has_delay = if link.delay is some(truth) {
    delay is some(fitted) and (fitted - truth).abs() <= noise
  } else {
    delay is none
  }

  has_queue = if link.queue is some(truth) { is_near(queue, truth, 6) } else { queue is none }
  has_delay
    and has_queue
    and jitter is some(spread)
    and spread <= noise
    and is_near(rate, link.rate else 0, 1)
    and found.causes.all(loss => loss is none | some(:queue))
}

test "a stretch of a made-up flood gets its link, but no delay or queue if the rate has changed" {
  set_time_limit(120s)
  var wrong = List<Int>()
  for seed in 0..120 {
    var rng = random.stream(seed, 3)
    (link, packets) = made_up_flood(edit rng, seed)
    from = rng.between(15 * second, 28 * second)
    chosen = Stretch { from, until: from + any_scale(edit rng, 2 * second, 10 * second) }
    (records, expected) = if seed % 3 == 0 {
      rate = (link.rate else 0) * (rng.choice([5, 8, 13, 20]) else never) / 10
      change = RateChange { from: 15 * second, until: 99 * second, rate }
      (with_rate_change(link, change, seed, packets), Profile { jitter: link.jitter, rate })
    } else {
      stall_length = if seed % 3 == 1 { 0 } else { 300_000 }
      stalled = Profile { ..link, stall_every: 7 * second, stall_length }
      whole = trace_of(stalled, seed, packets, stall_at: 6 * second)

      // An error in a stall's start changes the queue's size, for the whole trace too.
      (whole, Profile { ..link, queue: fit.diagnose(whole).profile.queue else link.queue })
    }

    if not is_like(diagnose(records, chosen), expected) { wrong.push(seed) }
  }

  expect wrong == []
}

test "a link that speeds up just as the stretch ends gets its slow rate and queue, worked by hand" {
  link = Profile { delay: 25_000, jitter: 0, rate: 8_000_000, queue: 9000 }
  var packets = ticks.every_20_ms(ticks.slow_seconds)
  packets[317].sent -= 10  // It then overflows by a tenth of a byte, which shows the queue's size.
  slow = RateChange { from: 2 * second, until: 10 * second, rate: 80_000 }
  found = diagnose(with_rate_change(link, slow, 1, packets), Stretch {
    from: slow.from,
    until: slow.until,
  })

  expect found.profile == Profile { ..link, rate: 80_000, loss_start: 0, reorder: 0 }
}

test "two slow minutes get their rate and queue, even if the stretch ends a little later" {
  link = Profile { delay: 25_000, jitter: 0, rate: 10_000_000, queue: each(64_000, 256_000) }
  slow = RateChange { from: 240 * second, until: 360 * second, rate: 80_000 }
  records = with_rate_change(link, slow, 1, game(600, 1, largest_download: 0))
  found = diagnose(records, Stretch { from: slow.from, until: slow.until + each(0, 2 * second) })
  expect is_like(found, Profile { ..link, rate: 80_000 }) and found.profile.loss_start == 0
}

test "however a made-up link speeds up afterward, a stretch gets that link, with only overflows" {
  set_time_limit(120s)
  var wrong = List<Int>()
  for seed in 0..60 {
    var rng = random.stream(seed, 3)
    (link, packets) = made_up_flood(edit rng, seed)
    rate = (link.rate else 0) * any_scale(edit rng, 12, 1000) / 10
    faster = RateChange { from: 15 * second, until: 99 * second, rate }
    chosen = Stretch {
      from: rng.below(10 * second),
      until: 15 * second - any_scale(edit rng, 1, second),
    }

    if not is_like(diagnose(with_rate_change(link, faster, seed, packets), chosen), link) {
      wrong.push(seed)
    }
  }

  expect wrong == []
}

// A link that was reported as badly fitted, with the downloads that its trace had.
data Report { link: Profile, stall_end: Int, downloads: List<Int>, from: Int }

// The downloads are sizes in packets, for each odd second from 2 s before the stretch.
fn Report.records(self) -> List<Record> {
  first = @from / second - 2 - (@from / second + 1) % 2
  var rng = random.new(3), packets = game(first + 15, 3, largest_download: 0)
  for edit packet in packets { packet.sent += rng.below(500) }
  for turn, count in @downloads {
    start = (first + 2 * turn) * second
    packets.append(List.filled_by(count, at => Packet { sent: start + 100 * at, size: 1200 }))
  }

  packets.retain(packet => packet.sent >= (@from / second - 3) * second)
  packets.sort_by(packet => packet.sent)
  trace_of(@link, 1, packets, stall_at: @stall_end - (@link.stall_length else 0))
}

const reports: List<Report> = [
  Report {
    link: Profile {
      delay: 39_892,
      jitter: 0,
      rate: 3_290_125,
      queue: 45_067,
      stall_every: 3_090_000,
      stall_length: 1_483_000,
    },
    stall_end: 50_920_184,
    downloads: [32, 96, 17, 9, 88, 51, 73],
    from: 49_006_600,
  },
  Report {
    link: Profile {
      delay: 65_677,
      jitter: 0,
      rate: 2_596_198,
      queue: 38_394,
      stall_every: 3_090_000,
      stall_length: 892_000,
    },
    stall_end: 34_880_028,
    downloads: [74, 78, 89, 32, 35, 56, 52, 65],
    from: 33_003_500,
  },
  Report {
    link: Profile {
      delay: 131_758,
      jitter: 0,
      rate: 4_743_902,
      queue: 37_285,
      stall_every: 4_120_000,
      stall_length: 1_216_000,
    },
    stall_end: 42_414_477,
    downloads: [36, 80, 59, 93, 94, 37, 4, 75],
    from: 41_004_300,
  },
  Report {
    link: Profile {
      delay: 88_729,
      jitter: 0,
      rate: 1_561_817,
      queue: 42_453,
      stall_every: 4_120_000,
      stall_length: 765_000,
    },
    stall_end: 21_363_783,
    downloads: [47, 96, 16, 91, 21, 50, 87, 99],
    from: 19_004_400,
  },
  Report {
    link: Profile {
      delay: 105_519,
      jitter: 0,
      rate: 2_984_147,
      queue: 54_369,
      stall_every: 4_120_000,
      stall_length: 1_237_000,
    },
    stall_end: 42_434_507,
    downloads: [18, 65, 0, 23, 7, 38, 81, 74],
    from: 38_000_000,
  },
]

fn expect_only_overflows(records: [Record], chosen: Stretch, link: Profile) {
  found = diagnose(records, chosen)
  expect found.causes.has(:queue) and found.causes.all(loss => loss is none | some(:queue))
  expect found.profile.loss_start == 0 and found.profile.loss_end is none
  expect is_near(found.profile.queue, link.queue else 0, 1)
  expect found.count_left_out(chosen.of(records)) == 0
}

test "a stretch of a stalling link that begins in a download or its stall has only overflows" {
  report = reports[each(0..reports.size)]
  chosen = Stretch { from: report.from, until: report.from + 10 * second }
  expect_only_overflows(report.records(), chosen, report.link)
}

test "a stretch of a stalling link has only overflows if its times are in whole milliseconds" {
  link = Profile {
    delay: 25_000,
    jitter: 0,
    rate: 1_000_000,
    queue: 48_000,
    stall_every: 5_300_000,
    stall_length: second,
  }

  records = to_whole_milliseconds(trace_of(link, 1, game(60, 9), stall_at: 0))
  expect_only_overflows(records, Stretch { from: 38 * second, until: 58 * second }, link)
}

test "every loss in a stretch of a made-up stalling link is the queue's, and shows its size" {
  set_time_limit(120s)
  var wrong = List<Int>(), tried = 0
  for seed in 0..80 {
    var rng = random.stream(seed, 3)
    link = Profile {
      delay: any_scale(edit rng, 5000, 150_000),
      jitter: 0,
      rate: any_scale(edit rng, 1_000_000, 6_000_000),
      queue: any_scale(edit rng, 15_000, 60_000),
      stall_every: rng.between(3 * second, 6 * second),
      stall_length: rng.between(200_000, 1_500_000),
    }

    exact = trace_of(link, seed, game(30, seed))
    records = if seed % 2 == 0 { exact } else { to_whole_milliseconds(exact) }
    lost = records.filter(record => record.arrived is none and record.sent < 20 * second)
    for _ in 0..4 {
      from = (rng.choice(lost) else continue).sent
      found = diagnose(records, Stretch { from, until: from + 10 * second })
      tried += 1
      if found.causes.any(loss => loss is some(:random | :outage))
          or not is_near(found.profile.queue, link.queue else 0, 10) {
        wrong.push(seed)
      }
    }
  }

  expect tried > 300 and wrong == []
}

// Counts its overflows that the whole trace's fit finds, and its own doesn't.
fn count_missed(records: [Record], fates: [Fate], whole: Diagnosis, chosen: Stretch) -> Size {
  (first, end) = chosen.bounds(records)
  found = diagnose(records, chosen)
  List
    .filled_by(end - first, at => first + at)
    .count(
      at => fates[at] is :lost(:queue)
        and whole.causes[at] == :queue
        and found.causes[at - first] != :queue
    )
}

test "a stretch of a flood keeps the overflows of a queue that's too shallow to show a rate" {
  link = Profile { delay: 1200, jitter: 2200, rate: 3_900_000, queue: 2250 }
  packets = of_all_sizes(2000, 250, 51)
  fates = fates_of(link, 51, packets)
  records = records_of(packets, fates)
  whole = fit.diagnose(records)
  expect not whole.causes.has(:random)
  expect count_missed(records, fates, whole, Stretch { from: 40_000, until: 440_000 }) == 0
}

test "wherever a stretch of an unchanging link ends, it keeps the whole trace's overflows" {
  set_time_limit(120s)
  var wrong = List<Int>(), tried = 0
  for seed in 0..280 {
    var rng = random.stream(seed, 4)
    (line, packets) = made_up_link(seed)
    link = Profile { ..line, stall_every: 4 * second, stall_length: seed % 3 * 400_000 }
    fates = fates_of(link, seed, packets, stall_at: rng.below(3 * second))
    exact = records_of(packets, fates)
    records = if rng.chance(0.25) { to_whole_milliseconds(exact) } else { exact }
    whole = fit.diagnose(records)
    lost = records.filter(record => record.arrived is none)
    for _ in 0..3 {
      // It begins with that loss, ends with it, or has it somewhere inside.
      length = any_scale(edit rng, 10_000, 10 * second)
      from = (rng.choice(lost) else continue).sent
        - (rng.choice([0, length - 1, rng.below(length)]) else never)
      chosen = Stretch { from: max(from, 0), until: from + length }
      tried += 1
      if count_missed(records, fates, whole, chosen) > 0 { wrong.push(seed) }
    }
  }

  expect tried > 700 and wrong == []
}

test "bad minutes keep their random losses if the queue is larger, or the delay a little longer" {
  usual = Profile { delay: 20_000, jitter: 10, rate: 2_000_000, queue: 30_000 }
  lossy = Profile { ..usual, loss_start: 50_000, loss_end: 400_000 }
  bad = each(
    Profile { ..lossy, queue: 90_000 },
    Profile { ..lossy, queue: 300_000 },
    Profile { ..lossy, delay: 20_300 },
  )

  (seed, chosen) = (each(1..=3), Stretch { from: 20 * second, until: 40 * second })
  packets = game(60, seed)
  records = records_of(packets, spliced(usual, bad, [seconds(20, 40)], seed, packets))
  expect is_near(diagnose(records, chosen).profile.loss_start, 50_000, 35)
}
