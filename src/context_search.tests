import random
import ./fit
import ./profile { Profile }
import ./reported
import ./samples {
  RateChange, any_scale, evenly, fates_of, game, is_near, of_all_sizes, records_of, seconds,
  spliced, to_whole_milliseconds, trace_of, with_rate_change,
}
import ./stretch_fit
import ./stretch_samples { expect_like_narrow, is_like, made_up_flood, narrow }
import ./trace { Packet, Record, second }

// A queue that's already there.

test "a stretch that begins in a download finds the queue that's already there" {
  packets = game(20, 1)
  fates = fates_of(narrow, 1, packets)
  overflow = packets[fates.find(:lost(:queue)) else never].sent
  from = overflow - each(0, 100, 1000, 2400)
  expect_like_narrow(stretch_fit.diagnose(records_of(packets, fates), Stretch {
    from,
    until: from + second,
  }))
}

test "a stretch in a flood finds the queue that's kept full" {
  records = trace_of(narrow, 1, evenly(10_000, each(2400, 4000), 1200))
  expect_like_narrow(stretch_fit.diagnose(records, Stretch {
    from: 10 * second,
    until: 11 * second,
  }))
}

test "a stretch finds the queue that it begins with if the link is slower than elsewhere" {
  fast = Profile { delay: each(20_000, 5000), jitter: 300, rate: 20_000_000, queue: 90_000 }
  packets = if each(true, false) { game(60, 1) } else { evenly(15_000, 4000, 1200) }
  slow = trace_of(narrow, 1, packets.filter(packet => 20 * second <= packet.sent < 30 * second))
  usual = trace_of(fast, 1, packets)
  records = usual.filter(record => record.sent < 20 * second)
    + slow
    + usual.filter(record => record.sent >= 30 * second)
  from = (slow.first_where(record => record.arrived is none) else never).sent
  expect_like_narrow(stretch_fit.diagnose(records, Stretch { from, until: 29 * second }))
}

test "a minute or two seconds of a link that downloads keep busy get about that link" {
  busy = Profile { delay: 25_000, jitter: 3000, rate: 500_000, queue: 256_000 }
  link = each(busy, Profile { ..busy, stall_every: 10_300_000, stall_length: 300_000 })
  (from, until) = each((180, 240), (210, 212))
  records = trace_of(link, 1, game(300, 1, largest_download: 500))
  fitted =
    stretch_fit.diagnose(records, Stretch { from: from * second, until: until * second }).profile
  expect is_near(fitted.delay, 25_000, 10) and is_near(fitted.jitter, 3000, 35)
  expect is_near(fitted.rate, 500_000, 1)
  expect is_near(fitted.queue, 256_000, 2) or (until - from == 2 and fitted.queue is none)
}

test "a stretch of a link that never catches up after a stall gets that link, worked by hand" {
  link = Profile {
    delay: 25_000,
    jitter: 0,
    rate: 80_000,
    queue: 6000,
    reorder: 0,
    stall_every: 4 * second,
    stall_length: 300_000,
  }

  var packets = reported.packets_in(reported.beside_stalls)
  packets[412].sent -= 10  // It then overflows by a tenth of a byte, which shows the queue's size.
  records = trace_of(link, 1, packets, stall_at: 2_015_000)
  expect stretch_fit.diagnose(records, Stretch { from: 4 * second }).profile == link
}

// One that was filled at another rate.

test "a queue that has stood since the rate was another hides the delay and its own size" {
  packets = of_all_sizes(20_000, 2000, 1)
  slower = Profile { ..narrow, rate: 1_000_000 }
  records = records_of(packets, spliced(narrow, slower, [seconds(30, 40)], 1, packets))
  found = stretch_fit.diagnose(records, Stretch { from: 32 * second, until: 38 * second })
  expect found.profile.delay is none and found.profile.queue is none
  expect is_near(found.profile.rate, 1_000_000, 2) and not found.causes.has(:random)
}

test "a queue that has been full since the rate doubled hides the delay, worked by hand" {
  link = Profile { delay: 25_000, rate: 80_000, queue: 6000 }
  doubled = RateChange { from: 4 * second, until: 99 * second, rate: 160_000 }
  records = with_rate_change(link, doubled, 1, reported.packets_in(reported.flood))
  expect stretch_fit.diagnose(records, Stretch { from: 6 * second, until: 10 * second }).profile
    == Profile { jitter: 0, rate: 160_000, reorder: 0 }
}

test "a stretch of a made-up flood gets its link, but no delay or queue if the rate has changed" {
  set_time_limit(120s)
  var wrong = List<Int>()
  for seed in 0..120 {
    var rng = random.stream(seed, 3)
    (link, packets) = made_up_flood(edit rng, seed)
    from = rng.between(15 * second, 28 * second)
    chosen = Stretch { from, until: from + any_scale(edit rng, 2 * second, 10 * second) }
    (records, expected) = if seed % 3 == 0 {
      rate = (link.rate else 0) * (rng.choice([5, 8, 13, 20]) else never) / 10
      change = RateChange { from: 15 * second, until: 99 * second, rate }
      (with_rate_change(link, change, seed, packets), Profile { jitter: link.jitter, rate })
    } else {
      stall_length = if seed % 3 == 1 { 0 } else { 300_000 }
      stalled = Profile { ..link, stall_every: 7 * second, stall_length }
      whole = trace_of(stalled, seed, packets, stall_at: 6 * second)

      // An error in a stall's start changes the queue's size, for the whole trace too.
      (whole, Profile { ..link, queue: fit.diagnose(whole).profile.queue else link.queue })
    }

    if not is_like(stretch_fit.diagnose(records, chosen), expected) { wrong.push(seed) }
  }

  expect wrong == []
}

// One on a link that stalls.

// A link that was reported as badly fitted, with the downloads that its trace had.
data Report { link: Profile, stall_end: Int, downloads: List<Int>, from: Int }

// The downloads are sizes in packets, for each odd second from 2 s before the stretch.
fn Report.records(self) -> List<Record> {
  first = @from / second - 2 - (@from / second + 1) % 2
  var rng = random.new(3), packets = game(first + 15, 3, largest_download: 0)
  for edit packet in packets { packet.sent += rng.below(500) }
  for turn, count in @downloads {
    start = (first + 2 * turn) * second
    packets.append(List.filled_by(count, at => Packet { sent: start + 100 * at, size: 1200 }))
  }

  packets.retain(packet => packet.sent >= (@from / second - 3) * second)
  packets.sort_by(packet => packet.sent)
  trace_of(@link, 1, packets, stall_at: @stall_end - (@link.stall_length else 0))
}

const reports: List<Report> = [
  Report {
    link: Profile {
      delay: 39_892,
      jitter: 0,
      rate: 3_290_125,
      queue: 45_067,
      stall_every: 3_090_000,
      stall_length: 1_483_000,
    },
    stall_end: 50_920_184,
    downloads: [32, 96, 17, 9, 88, 51, 73],
    from: 49_006_600,
  },
  Report {
    link: Profile {
      delay: 65_677,
      jitter: 0,
      rate: 2_596_198,
      queue: 38_394,
      stall_every: 3_090_000,
      stall_length: 892_000,
    },
    stall_end: 34_880_028,
    downloads: [74, 78, 89, 32, 35, 56, 52, 65],
    from: 33_003_500,
  },
  Report {
    link: Profile {
      delay: 131_758,
      jitter: 0,
      rate: 4_743_902,
      queue: 37_285,
      stall_every: 4_120_000,
      stall_length: 1_216_000,
    },
    stall_end: 42_414_477,
    downloads: [36, 80, 59, 93, 94, 37, 4, 75],
    from: 41_004_300,
  },
  Report {
    link: Profile {
      delay: 88_729,
      jitter: 0,
      rate: 1_561_817,
      queue: 42_453,
      stall_every: 4_120_000,
      stall_length: 765_000,
    },
    stall_end: 21_363_783,
    downloads: [47, 96, 16, 91, 21, 50, 87, 99],
    from: 19_004_400,
  },
  Report {
    link: Profile {
      delay: 105_519,
      jitter: 0,
      rate: 2_984_147,
      queue: 54_369,
      stall_every: 4_120_000,
      stall_length: 1_237_000,
    },
    stall_end: 42_434_507,
    downloads: [18, 65, 0, 23, 7, 38, 81, 74],
    from: 38_000_000,
  },
]

fn expect_only_overflows(records: [Record], chosen: Stretch, link: Profile) {
  found = stretch_fit.diagnose(records, chosen)
  expect found.causes.has(:queue) and found.causes.all(loss => loss is none | some(:queue))
  expect found.profile.loss_start == 0 and found.profile.loss_end is none
  expect is_near(found.profile.queue, link.queue else 0, 1)
  expect found.count_left_out(chosen.of(records)) == 0
}

test "a stretch of a stalling link that begins in a download or its stall has only overflows" {
  report = reports[each(0..reports.size)]
  chosen = Stretch { from: report.from, until: report.from + 10 * second }
  expect_only_overflows(report.records(), chosen, report.link)
}

test "a stretch of a stalling link has only overflows if its times are in whole milliseconds" {
  link = Profile {
    delay: 25_000,
    jitter: 0,
    rate: 1_000_000,
    queue: 48_000,
    stall_every: 5_300_000,
    stall_length: second,
  }

  records = to_whole_milliseconds(trace_of(link, 1, game(60, 9), stall_at: 0))
  expect_only_overflows(records, Stretch { from: 38 * second, until: 58 * second }, link)
}

test "every loss in a stretch of a made-up stalling link is the queue's, and shows its size" {
  set_time_limit(120s)
  var wrong = List<Int>(), tried = 0
  for seed in 0..80 {
    var rng = random.stream(seed, 3)
    link = Profile {
      delay: any_scale(edit rng, 5000, 150_000),
      jitter: 0,
      rate: any_scale(edit rng, 1_000_000, 6_000_000),
      queue: any_scale(edit rng, 15_000, 60_000),
      stall_every: rng.between(3 * second, 6 * second),
      stall_length: rng.between(200_000, 1_500_000),
    }

    exact = trace_of(link, seed, game(30, seed))
    records = if seed % 2 == 0 { exact } else { to_whole_milliseconds(exact) }
    lost = records.filter(record => record.arrived is none and record.sent < 20 * second)
    for _ in 0..4 {
      from = (rng.choice(lost) else continue).sent
      found = stretch_fit.diagnose(records, Stretch { from, until: from + 10 * second })
      tried += 1
      if found.causes.any(loss => loss is some(:random | :outage))
          or not is_near(found.profile.queue, link.queue else 0, 10) {
        wrong.push(seed)
      }
    }
  }

  expect tried > 300 and wrong == []
}
