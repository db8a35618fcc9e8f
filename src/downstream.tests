import random
import ./fit { Diagnosis, diagnose }
import ./link { Fate }
import ./profile { Profile }
import ./samples {
  any_scale, bare_bottleneck, evenly, fates_of, game, is_near, of_all_sizes, profile_of, records_of,
  trace_of,
}
import ./trace { second }

test "packets that are lost behind the bottleneck don't spoil the fit" (seed: u8) {
  var records = trace_of(bare_bottleneck, 1, each(game(60, 1), evenly(10_000, 3000, 1000)))
  var rng = random.new(seed)

  // Under overload, the first packet is the only one that shows the delay of an empty queue.
  for edit record in records[1..] {
    if rng.chance(0.03) { record.arrived = none }
  }

  fitted = profile_of(records)
  expect fitted.rate == 2_000_000 and fitted.delay == 20_000 and fitted.jitter == 0
  expect is_near(fitted.queue, 40_000, 5)
}

test "losses behind a queue that never stops growing don't bend its rate, worked by hand" {
  link = Profile { delay: 25_000, jitter: 0, rate: 2_000_000 }
  var records = trace_of(link, 1, evenly(1000, 4000, 1200))
  for at in [58, 65, 245, 260, 289, 325, 339, 344, 346, 349, 410, 481, 551, 578, 614] {
    records[at].arrived = none
  }

  // 15 of the 984 deliveries before the last are followed by a loss.
  expect profile_of(records)
    == Profile { ..link, loss_start: 15_244, loss_end: 1_000_000, reorder: 0 }
}

// Loses about one in this many of the packets that got through the bottleneck.
fn with_losses_behind(fates: [Fate], one_in: Int, seed: Int) -> List<Fate> {
  var rng = random.stream(seed, 1)
  fates.map(fate => if fate is :arrived(_) and rng.below(one_in) == 0 {
    Fate.lost(:random)
  } else {
    fate
  })
}

test "a speed test that loses a little behind the bottleneck gets about its link" {
  link = Profile { delay: 25_000, jitter: 3000, rate: 2_000_000, queue: 64_000 }
  packets = each(evenly(75_000, 4000, 1200), game(60, 1, largest_download: 0, tick_rate: 1300))
  fitted = profile_of(
    records_of(packets, with_losses_behind(fates_of(link, 1, packets), each(300, 50), 1))
  )
  expect is_near(fitted.delay, 25_000, 10) and is_near(fitted.jitter, 3000, 35)
  expect is_near(fitted.rate, 2_000_000, 2) and is_near(fitted.queue, 64_000, 5)
}

test "made-up links that are never idle are recovered, whatever is lost behind the bottleneck" {
  var wrong = List<Int>(), missed_overflows = List<Int>()
  for seed in 0..100 {
    var rng = random.stream(seed, 3)
    (jitter, rate) = (any_scale(edit rng, 1, 3000) - 1, any_scale(edit rng, 500_000, 5_000_000))
    queue = any_scale(edit rng, 30_000, 150_000)
    link = Profile { delay: 25_000, jitter, rate, queue }
    sent_rate = rate + rate * any_scale(edit rng, 4, 50) / 100
    packets = if seed % 2 == 0 {
      evenly(10_000, 1200 * 8 * second / sent_rate, 1200)
    } else {
      of_all_sizes(10_000, 730 * 8 * second / sent_rate, seed)
    }

    fates = with_losses_behind(fates_of(link, seed, packets), any_scale(edit rng, 20, 500), seed)
    Diagnosis { profile: fitted, causes, .. } = diagnose(records_of(packets, fates))
    if not is_near(fitted.delay, 25_000, 10)
        or ((fitted.jitter else 0) - jitter).abs() > jitter / 2 + 20
        or not is_near(fitted.rate, rate, 3)
        or not is_near(fitted.queue, queue, 10) {
      wrong.push(seed)
    }

    for at, fate in fates {
      if fate is :lost(:queue) and causes[at] != :queue { missed_overflows.push_unique(seed) }
    }
  }

  expect (wrong, missed_overflows) == ([], [])
}
