import random
import ./fit { diagnose }
import ./profile { Profile }
import ./samples {
  Span, any_scale, evenly, fates_of, game, is_near, made_up_link, of_all_sizes, profile_of,
  quiet_link, records_of, roughened, scattered, seconds, shallow_queue, spliced,
  to_whole_milliseconds, trace_of,
}
import ./trace { Packet, second }

// Which losses are the queue's.

test "a link that only overflows has no random loss" (seed: u8) {
  link = Profile {
    delay: 25_000,
    jitter: each(0, 3000),
    rate: each(500_000, 5_000_000),
    queue: 30_000,
  }

  fitted = profile_of(trace_of(link, seed, game(30, seed)))
  expect is_near(fitted.queue, 30_000, 5)
  expect fitted.loss_start == 0 and fitted.loss_end is none
}

// The link knows why it dropped each packet, and the fit sees only the trace.
test "no packet that the queue dropped is put down to random loss" (seed: u8) {
  link = Profile {
    delay: 25_000,
    jitter: 3000,
    rate: 2_000_000,
    queue: 30_000,
    loss_start: 20_000,
    loss_end: 400_000,
    reorder: 10_000,
    reorder_delay: 25_000,
  }

  packets = each(game(40, seed), evenly(5000, 3000, 1000))
  found = diagnose(trace_of(link, seed, packets))
  for at, fate in fates_of(link, seed, packets) {
    if fate is :lost(:queue) { expect found.causes[at] == :queue }
  }

  expect is_near(found.profile.queue, 30_000, 5)
}

test "random loss is recovered beside a queue that drops more" {
  link = Profile {
    jitter: 3000,
    rate: 2_000_000,
    queue: 20_000,
    loss_start: 20_000,
    loss_end: 400_000,
  }

  fitted = profile_of(trace_of(link, 1, game(300, 1)))
  expect is_near(fitted.loss_start, 20_000, 15) and is_near(fitted.loss_end, 400_000, 15)
}

test "a queue that someone else fills explains losses, though its size is unknown" {
  // The delay climbs to 100 ms and stays there, while every third packet is lost.
  records = List.filled_by(3000, i => {
    phase = i % 300
    arrived: Micros? = if 250 <= phase < 290 and i % 3 == 0 {
      none
    } else {
      i * 20_000 + 10_000 + 2000 * (phase - 200).clamp(0, 50) - 10_000 * max(phase - 290, 0)
    }

    Record { sent: i * 20_000, size: 100, arrived }
  })

  found = diagnose(records)
  expect found.causes.has(:queue) and not found.causes.has(:random)
  expect found.profile.queue is none and found.profile.loss_start == 0
}

// Unlike our link, most routers free a packet's room only once all of it has been sent.
fn through_router(packets: [Packet], micros_per_byte: Int, room: Int) -> List<Record> {
  var records = List<Record>(), waiting = List<(Int, Int)>()
  for packet in packets {
    waiting.retain(((leaves, _)) => leaves > packet.sent)
    var arrived: Micros? = none
    if waiting.sum(((_, size)) => size) + packet.size <= room {
      leaves = (waiting.last()?.0 else packet.sent) + packet.size * micros_per_byte
      waiting.push((leaves, packet.size))
      arrived = leaves
    }

    records.push(Record { sent: packet.sent, size: packet.size, arrived })
  }

  records
}

test "a queue that frees a whole packet at a time has no random loss" {
  found = diagnose(through_router(game(30, each(1..=10)), 22, each(3800, 5200, 6700, 40_000)))
  expect found.causes.has(:queue) and not found.causes.has(:random)
}

// The claims take the fit's replay of the queue on trust. This one is in whole numbers.
test "no loss that the saved queue would drop is also counted as random" {
  seed = each(0..200)
  (link, packets) = made_up_link(seed)
  records = trace_of(link, seed, packets)
  found = diagnose(records)
  (some(rate), some(queue)) = (found.profile.rate, found.profile.queue) else return
  expect found.causes.has(:queue)

  var free_at = 0  // When the bottleneck will be free, multiplied by the rate.
  for at, record in records {
    done_at = max(free_at, record.sent * rate) + record.size * 8_000_000
    if record.arrived is not none {
      free_at = done_at
    } else if done_at - record.sent * rate > queue * 8_000_000 {
      expect found.causes[at] == :queue
    }
  }
}

// Queues that are too shallow to show in the delays.

test "overflows of a queue that's too shallow to show in the delays aren't random loss" {
  seed = each(1..=10)
  records = scattered(shallow_queue, seed, game(30, seed))
  found = diagnose(each(records, to_whole_milliseconds(records)))
  expect found.causes.has(:queue) and not found.causes.has(:random)
  expect found.profile.rate is none and found.profile.loss_start == 0
}

test "random loss is recovered beside a queue that's too shallow to show, or with no queue" {
  link = Profile { ..each(shallow_queue, Profile {}), loss_start: 20_000, loss_end: 400_000 }
  fitted = profile_of(scattered(link, 1, game(300, 1)))
  expect is_near(fitted.loss_start, 20_000, 15) and is_near(fitted.loss_end, 400_000, 15)
}

test "random losses during downloads aren't put down to a queue that isn't there" {
  link = Profile { jitter: 15_000, loss_start: 20_000, loss_end: 400_000 }
  seed = each(1..=10)
  expect not diagnose(scattered(link, seed, game(30, seed))).causes.has(:queue)
}

// The queue's size.

test "one overflow shows the queue, worked by hand" {
  // 30 packets fit, and a 31st wouldn't have, so the depth is put halfway between.
  link = Profile { delay: 10_000, rate: 8_000_000, queue: 30_200 }
  found = diagnose(trace_of(link, 1, evenly(50, 0, 1000)))
  expect found.profile.queue == 30_500
  expect found.profile.loss_start == 0 and found.profile.loss_end is none
  expect found.causes.count(loss => loss == :queue) == 20
}

test "a flooded queue of two packets shows its depth beside outages" {
  link = Profile { rate: 200_000, queue: 2500, outage_every: 3 * second, outage_length: second }
  expect is_near(profile_of(trace_of(link, each(1..=5), evenly(9000, 1000, 1000))).queue, 2500, 20)
}

test "a queue that never overflows has an unknown depth" {
  link = Profile {
    jitter: 3000,
    rate: 2_000_000,
    queue: 500_000,
    loss_start: each(0, 5000),
    loss_end: 300_000,
  }

  seed = each(1..=10)
  fitted = profile_of(trace_of(link, seed, game(30, seed)))
  expect fitted.rate is not none and fitted.queue is none
}

test "a growing queue that only other losses drain has an unknown depth" {
  link = each(
    Profile { jitter: 100, rate: 305_000, loss_start: 60_000, loss_end: 200_000 },
    Profile { jitter: 100, rate: 305_000, loss_start: 100_000, loss_end: 1_000_000 },
    Profile { jitter: 100, rate: 305_000, outage_every: 10 * second, outage_length: second },
  )
  fitted = profile_of(trace_of(link, each(1..=5), evenly(6000, 5000, 200)))
  expect fitted.queue is none and fitted.loss_start is not none
}

test "random losses near the top of a queue that never stops growing don't give it a depth" {
  link = Profile { rate: 417_637, loss_start: 60_000, loss_end: 200_000 }
  expect profile_of(trace_of(link, each(1..=10), evenly(6000, 1000, 200))).queue is none
}

// Nothing overtakes a held packet if those behind it are lost, so it looks like a rise in a queue.
test "a packet that's held back just before an outage doesn't show a queue" {
  link = Profile {
    delay: 10_000,
    rate: 12_000_000,
    outage_every: 8 * second,
    outage_length: 2 * second,
    reorder: 150_000,
    reorder_delay: 50_000,
  }

  seed = each(1..=10)
  found = diagnose(trace_of(link, seed, of_all_sizes(12_000, 8000, seed)))
  expect found.profile.queue is none and not found.causes.has(:queue)
}

// Their traffic is light, so these links' losses have nothing to do with how long a packet waits.
test "made-up links that never overflow are given no queue" {
  var given_size = List<Int>(), blamed = List<Int>()
  for seed in 0..200 {
    var rng = random.new(seed)
    link = Profile {
      ..made_up_link(seed).0,
      rate: any_scale(edit rng, 2_000_000, 50_000_000),
      queue: none,
      reorder: any_scale(edit rng, 10_000, 200_000),
      reorder_delay: any_scale(edit rng, 2000, 200_000),
    }

    found = diagnose(trace_of(link, seed, of_all_sizes(4000, 8000, seed)))
    if found.profile.queue is not none { given_size.push(seed) }
    if found.causes.has(:queue) { blamed.push(seed) }
  }

  // In these two, a lost packet happened to need more room than any that was delivered. That's
  // enough to suspect a full queue, but not to state its size.
  expect (given_size, blamed) == ([], [35, 150])
}

test "a bad spell doesn't give a size to a queue that never overflowed" {
  link = Profile { ..quiet_link, rate: each(2_000_000, 10_000_000) }
  packets = game(300, 1)
  fates = spliced(link, roughened(link), [seconds(120, 180)], 1, packets)
  fitted = diagnose(records_of(packets, fates)).profile
  expect fitted.rate is not none
  expect fitted.queue == none
}

// The claims take the fit's replay of the queue on trust. This one is in whole numbers.
test "no delivery plainly exceeds the saved queue, whatever changes for a while" {
  seed = each(0..200)
  var rng = random.stream(seed, 3)
  (line, packets) = made_up_link(seed)
  link = Profile { ..line, queue: if rng.chance(0.5) { line.queue } else { none } }
  changed = Profile {
    ..roughened(link, any_scale(edit rng, 1, 20_000)),
    delay: (link.delay else 0) + any_scale(edit rng, 1, 20_000),
    queue: if rng.chance(0.3) { any_scale(edit rng, 500, 20_000) } else { link.queue },
  }

  fifth = (packets.last()?.sent else 0) / 5
  spell = Span { start: 2 * fifth, length: fifth }
  records = records_of(packets, spliced(link, changed, [spell], seed, packets))
  Profile { rate: some(rate), queue: some(queue), jitter: some(jitter), .. } =
    diagnose(records).profile else return

  delivered = records.filter(record => record.arrived is not none)
  largest = delivered.map(record => record.size).max() else 0
  noise = largest + jitter * rate / 8_000_000 + 1
  var free_at = 0  // When the bottleneck will be free, multiplied by the rate.
  for record in delivered {
    done_at = max(free_at, record.sent * rate) + record.size * 8_000_000

    // The fitted rate may be a little low, but nothing left later than its arrival allows.
    free_at = min(done_at, ((record.arrived else 0) - (link.delay else 0)) * rate)
    expect record.size <= queue
    expect (free_at - record.sent * rate) / 8_000_000 <= queue + noise
  }
}

test "a queue keeps its size if losses also rise well below it" {
  // The spell's delay stays up, so it passes for someone else's traffic in a shallower queue.
  link = Profile { ..quiet_link, rate: 2_000_000, queue: 100_000 }
  longer = Profile { ..roughened(link), delay: 40_000 }
  packets = game(300, 1)
  fates = spliced(link, longer, [seconds(120, 180)], 1, packets)
  expect is_near(diagnose(records_of(packets, fates)).profile.queue, 100_000, 2)
}
