import random
import ./link { Fate }
import ./profile { Profile }
import ./samples {
  any_scale, evenly, fates_of, game, is_near, made_up_link, of_all_sizes, quiet_link, records_of,
  seconds, spliced, their_size, to_whole_milliseconds, trace_of, with_other_traffic,
}
import ./stretch_fit
import ./trace { second }

// Overflows that a stretch keeps.

test "a stretch in a queue that someone else keeps full has no random loss" {
  link = Profile { ..quiet_link, rate: 4_000_000, queue: each(60_000, 200_000) }
  seed = each(1..=5)
  packets = with_other_traffic(evenly(3000, 20_000, 1200), seconds(20, 30), seed)
  records = trace_of(link, seed, packets).filter(record => record.size != their_size)
  found = stretch_fit.diagnose(records, Stretch { from: 24 * second, until: 28 * second })
  expect found.causes.has(:queue) and not found.causes.has(:random)
}

// Counts its overflows that the whole trace's fit finds, and its own doesn't.
fn count_missed(records: [Record], fates: [Fate], whole: Diagnosis, chosen: Stretch) -> Size {
  (first, end) = chosen.bounds(records)
  found = stretch_fit.diagnose(records, chosen)
  List
    .filled_by(end - first, at => first + at)
    .count(
      at => fates[at] is :lost(:queue)
        and whole.causes[at] == :queue
        and found.causes[at - first] != :queue
    )
}

test "a stretch of a flood keeps the overflows of a queue that's too shallow to show a rate" {
  link = Profile { delay: 1200, jitter: 2200, rate: 3_900_000, queue: 2250 }
  packets = of_all_sizes(2000, 250, 51)
  fates = fates_of(link, 51, packets)
  records = records_of(packets, fates)
  whole = fit.diagnose(records)
  expect not whole.causes.has(:random)
  expect count_missed(records, fates, whole, Stretch { from: 40_000, until: 440_000 }) == 0
}

// Each stretch begins or ends at an overflow that the whole trace's fit finds.
test "a stretch of a made-up link calls no overflow random or an outage" {
  set_time_limit(120s)
  var missed = List<Int>(), tried = 0
  for seed in 0..200 {
    var rng = random.stream(seed, 3)
    (line, packets) = made_up_link(seed)
    link = Profile {
      ..line,
      stall_every: 3 * second,
      stall_length: if rng.chance(0.3) { 300_000 } else { 0 },
    }

    fates = fates_of(link, seed, packets)
    records = records_of(packets, fates)
    causes = fit.diagnose(records).causes
    overflows = List
      .filled_by(packets.size, at => at)
      .filter(at => fates[at] is :lost(:queue) and causes[at] == :queue)
    time = packets[rng.choice(overflows) else continue].sent
    length = any_scale(edit rng, 10_000, 10 * second)
    chosen = if rng.chance(0.5) {
      Stretch { from: time, until: time + length }
    } else {
      Stretch { from: max(time - length, 0), until: time + 1 }
    }

    (first, end) = chosen.bounds(records)
    found = stretch_fit.diagnose(records, chosen)
    tried += 1
    if overflows.any(at => first <= at < end and found.causes[at - first] != :queue) {
      missed.push(seed)
    }
  }

  expect tried > 100 and missed == []
}

test "wherever a stretch of an unchanging link ends, it keeps the whole trace's overflows" {
  set_time_limit(120s)
  var wrong = List<Int>(), tried = 0
  for seed in 0..280 {
    var rng = random.stream(seed, 4)
    (line, packets) = made_up_link(seed)
    link = Profile { ..line, stall_every: 4 * second, stall_length: seed % 3 * 400_000 }
    fates = fates_of(link, seed, packets, stall_at: rng.below(3 * second))
    exact = records_of(packets, fates)
    records = if rng.chance(0.25) { to_whole_milliseconds(exact) } else { exact }
    whole = fit.diagnose(records)
    lost = records.filter(record => record.arrived is none)
    for _ in 0..3 {
      // It begins with that loss, ends with it, or has it somewhere inside.
      length = any_scale(edit rng, 10_000, 10 * second)
      from = (rng.choice(lost) else continue).sent
        - (rng.choice([0, length - 1, rng.below(length)]) else never)
      chosen = Stretch { from: max(from, 0), until: from + length }
      tried += 1
      if count_missed(records, fates, whole, chosen) > 0 { wrong.push(seed) }
    }
  }

  expect tried > 700 and wrong == []
}

// Random losses that it keeps on a link that has changed.

test "bad minutes have random losses, whatever else is worse in them" {
  usual = Profile { ..quiet_link, rate: each<profile.Rate?>(none, 8_000_000) }
  lossy = Profile { ..usual, loss_start: 50_000, loss_end: 400_000 }
  bad = each(
    Profile { ..lossy, jitter: 30_000 },
    Profile { ..lossy, delay: 25_000 },
    Profile { ..lossy, delay: 200_000, jitter: 8000 },
    Profile { ..lossy, delay: 60_000, rate: 2_000_000 },
  )
  packets = game(300, 1)
  records = records_of(packets, spliced(usual, bad, [seconds(60, 180)], 1, packets))
  chosen = Stretch { from: each(60 * second, 91_005_000), until: 180 * second }
  found = stretch_fit.diagnose(records, chosen)

  // As in any trace, a loss that needed more room than every delivery is suspect.
  expect 100 * found.count_left_out(chosen.of(records)) <= count_lost(chosen.of(records))
  expect is_near(found.profile.loss_start, 50_000, 10)
    and is_near(found.profile.loss_end, 400_000, 10)
  expect is_near(found.profile.delay, bad.delay else 0, 1) and found.profile.reorder == 0
}

test "bad minutes keep their random losses if the queue is larger, or the delay a little longer" {
  usual = Profile { delay: 20_000, jitter: 10, rate: 2_000_000, queue: 30_000 }
  lossy = Profile { ..usual, loss_start: 50_000, loss_end: 400_000 }
  bad = each(
    Profile { ..lossy, queue: 90_000 },
    Profile { ..lossy, queue: 300_000 },
    Profile { ..lossy, delay: 20_300 },
  )

  (seed, chosen) = (each(1..=3), Stretch { from: 20 * second, until: 40 * second })
  packets = game(60, seed)
  records = records_of(packets, spliced(usual, bad, [seconds(20, 40)], seed, packets))
  expect is_near(stretch_fit.diagnose(records, chosen).profile.loss_start, 50_000, 35)
}
