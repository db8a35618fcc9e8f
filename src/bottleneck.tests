import random
import ./fit { diagnose }
import ./profile { Profile }
import ./samples {
  any_scale, bare_bottleneck, evenly, fates_of, game, is_near, made_up_link, of_all_sizes,
  profile_of, their_size, to_whole_milliseconds, trace_of,
}
import ./trace { second }

// Links whose rate shows.

test "a train of packets shows the rate, worked by hand" {
  // Each 1000 bytes take 1 ms, and then 10 ms to arrive.
  records = List.filled_by(5, i => Record { sent: 0, size: 1000, arrived: 11_000 + 1000 * i })
  fitted = profile_of(records)
  expect fitted.delay == 10_000 and fitted.jitter == 0 and fitted.rate == 8_000_000
}

test "the rate, delay and jitter are recovered" (seed: u8) {
  rate = each(300_000, 2_000_000, 10_000_000)
  fitted = profile_of(trace_of(Profile { delay: 25_000, jitter: 3000, rate }, seed, game(30, seed)))
  expect is_near(fitted.rate, rate, 2)
  expect is_near(fitted.delay, 25_000, 1)
  expect is_near(fitted.jitter, 3000, 10)
}

test "a link that's overloaded from start to finish shows its rate" (seed: u8) {
  link = Profile { delay: 25_000, jitter: 3000, rate: 5_000_000, queue: 50_000 }
  expect is_near(profile_of(trace_of(link, seed, evenly(2000, 1000, 1000))).rate, 5_000_000, 1)
}

test "someone else's downloads don't hide the bottleneck" {
  theirs = evenly(15_000, 4000, their_size).filter(packet => packet.sent % (7 * second) < second)
  packets = (game(60, 1) + theirs).sorted_by(packet => packet.sent)
  found =
    diagnose(trace_of(bare_bottleneck, 1, packets).filter(record => record.size != their_size))
  expect is_near(found.profile.rate, 2_000_000, 1) and is_near(found.profile.queue, 40_000, 15)
  expect not found.causes.has(:random)
}

test "a clock that counts milliseconds doesn't round the rate" {
  link = Profile { delay: 20_000, jitter: each(1000, 2000), rate: 2_000_000, queue: 40_000 }
  seed = each(1..=10)
  expect is_near(
    profile_of(to_whole_milliseconds(trace_of(link, seed, game(30, seed)))).rate,
    2_000_000,
    1,
  )
}

test "made-up links' rates are recovered, and their overflows aren't called random" {
  var missed_overflows = List<Int>(), wrong_rate = List<Int>(), rates = 0
  for seed in 0..200 {
    (link, packets) = made_up_link(seed)
    found = diagnose(trace_of(link, seed, packets))
    for at, fate in fates_of(link, seed, packets) {
      if fate is :lost(:queue) and found.causes[at] == :random {
        missed_overflows.push_unique(seed)
      }
    }

    if found.profile.rate is none { continue }
    rates += 1
    if not is_near(found.profile.rate, link.rate else 0, 20) { wrong_rate.push(seed) }
  }

  expect wrong_rate == [] and rates >= 172

  // This link is flooded steadily, and its queue holds 3 ms under 16 ms of jitter. Neither the
  // delays nor the sending pattern show that queue, which README.md gives as a limit.
  expect missed_overflows == [36]
}

test "a rate that's stated for a link with room to spare is about right" {
  var wrong_rate = List<Int>(), rates = 0
  for seed in 0..300 {
    var rng = random.new(seed)
    gap = any_scale(edit rng, 2000, 50_000)
    sent_rate = 730 * 8 * second / gap  // These packets average 730 bytes.
    rate = any_scale(edit rng, sent_rate * 3 / 2, sent_rate * 8)
    link = Profile { delay: 20_000, jitter: any_scale(edit rng, gap / 50, gap), rate }
    fitted = profile_of(trace_of(link, seed, of_all_sizes(3000, gap, seed)))
    if fitted.rate is none { continue }
    rates += 1
    if not is_near(fitted.rate, rate, 20) { wrong_rate.push(seed) }
  }

  expect wrong_rate == [] and rates >= 197
}

// Traces that show no rate, or only seem to.

test "equal packets that never wait say nothing about the rate" (seed: u8) {
  link = Profile { delay: 25_000, jitter: each(0, 3000), rate: 1_000_000 }
  expect profile_of(trace_of(link, seed, evenly(500, 16_000, 200))).rate is none
}

test "jitter isn't taken for a queue" (seed: u8) {
  link = Profile { delay: 25_000, jitter: each(0, 1, 500, 50_000) }
  expect profile_of(trace_of(link, seed, game(10, seed))).rate is none
}

test "clocks that drift apart aren't taken for a bottleneck" {
  records = trace_of(Profile { delay: 25_000, jitter: 300 }, 1, evenly(7200, 16_667, 200))
  one_in = each(20_000, -20_000, 2500)
  drifted = records.map(record => Record {
    ..record,
    arrived: record.arrived.map(time => time + time / one_in),
  })

  expect profile_of(drifted).rate is none
}

test "a receiver that polls isn't taken for a bottleneck" {
  frame = 16_667
  records = evenly(2000, each(5000, 10_000, 12_000, 13_000, 16_000), 200).map(packet => Record {
    sent: packet.sent,
    size: packet.size,
    arrived: (packet.sent + 20_000).round_up(frame),
  })

  expect profile_of(records).rate is none
}

test "a clock's rounding isn't taken for a very fast bottleneck" {
  link = Profile { delay: 20_000, rate: 12_700_000, queue: 4400 }
  rate = profile_of(to_whole_milliseconds(trace_of(link, 1, game(30, each(1..=10))))).rate
  expect rate is none or is_near(rate, 12_700_000, 25)
}

// The gaps before the largest packets can match some rate by chance.
test "jitter on evenly sent packets of all sizes isn't taken for a bottleneck" {
  link = Profile { delay: 20_000, jitter: each(300, 400, 500, 700) }
  seed = each(1..=5)
  expect profile_of(trace_of(link, seed, of_all_sizes(2000, 1100, seed))).rate is none
}

test "rounding even packets' times to milliseconds isn't taken for a bottleneck" {
  link = Profile {
    delay: each(633, 1614),
    jitter: each(5, 60),
    loss_start: each(0, 400_000),
    loss_end: 400_000,
  }

  seed = each(1..=3)
  records = trace_of(link, seed, of_all_sizes(2000, each(850, 1300, 2885), seed))
  expect profile_of(to_whole_milliseconds(records)).rate is none
}

// Large packets take longer, which widens the gaps before them, though none has to wait.
test "a slow link that game traffic never fills isn't taken for a much slower one" {
  packets = game(60, 1, largest_download: 0, tick_rate: 128)
  rate =
    profile_of(trace_of(Profile { delay: 20_000, jitter: 2000, rate: 700_000 }, 1, packets)).rate
  expect rate is none or is_near(rate, 700_000, 20)
}
