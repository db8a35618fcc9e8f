import random
import ./link { Fate, Link }
import ./profile { Field }
import ./samples {
  any_scale, evenly, fates_of, game, is_near, made_up_link, of_all_sizes, quiet_link, records_of,
  their_size, to_whole_milliseconds, trace_of, with_drift, with_extra_delay,
}
import ./trace { Packet }

fn fit(records: [Record]) -> Profile { diagnose(records).profile }

test "a train of packets shows the rate, worked by hand" {
  // Each 1000 bytes take 1 ms, and then 10 ms to arrive.
  records = List.filled_by(5, i => Record { sent: 0, size: 1000, arrived: 11_000 + 1000 * i })
  fitted = fit(records)
  expect fitted.delay == 10_000 and fitted.jitter == 0 and fitted.rate == 8_000_000
}

test "the rate, delay and jitter are recovered" (seed: u8) {
  rate = each(300_000, 2_000_000, 10_000_000)
  fitted = fit(trace_of(Profile { delay: 25_000, jitter: 3000, rate }, seed, game(30, seed)))
  expect is_near(fitted.rate, rate, 2)
  expect is_near(fitted.delay, 25_000, 1)
  expect is_near(fitted.jitter, 3000, 10)
}

test "a link that's overloaded from start to finish shows its rate" (seed: u8) {
  link = Profile { delay: 25_000, jitter: 3000, rate: 5_000_000, queue: 50_000 }
  expect is_near(fit(trace_of(link, seed, evenly(2000, 1000, 1000))).rate, 5_000_000, 1)
}

test "equal packets that never wait say nothing about the rate" (seed: u8) {
  link = Profile { delay: 25_000, jitter: each(0, 3000), rate: 1_000_000 }
  expect fit(trace_of(link, seed, evenly(500, 16_000, 200))).rate is none
}

test "jitter isn't taken for a queue" (seed: u8) {
  link = Profile { delay: 25_000, jitter: each(0, 1, 500, 50_000) }
  expect fit(trace_of(link, seed, game(10, seed))).rate is none
}

test "clocks that were set differently spoil only the delay" {
  records = trace_of(Profile { delay: 25_000, jitter: 3000, rate: 2_000_000 }, 1, game(10, 1))
  unix_time = 1_800_000_000_000_000
  shifted = each(
    records.map(record => Record { ..record, sent: record.sent + unix_time }),
    with_extra_delay(records, _ => unix_time),
  )
  expect fit(shifted) == Profile { ..fit(records), delay: none }
}

test "a trace with no arrivals gives no evidence" {
  expect fit(List.filled_by(each(0, 1, 500), i => Record {
    sent: i * 1000,
    size: 100,
    arrived: none,
  })) == Profile {}
}

test "one packet gives only a delay" {
  expect fit([Record { sent: 5, size: 100, arrived: 25 }]) == Profile { delay: 20 }
}

test "any trace gives a profile that can be saved and loaded" (unsorted: List<Record>) {
  fitted = fit(unsorted.sorted_by(record => record.sent))
  expect profile.decode(profile.encode(fitted)) == fitted
}

// At a rate near this traffic's average, the gap has a false minimum.
test "a false minimum at a low rate is passed over" {
  link = Profile { delay: 25_000, jitter: 3000, rate: 2_000_000 }
  expect is_near(fit(trace_of(link, 239, game(30, 239))).rate, 2_000_000, 1)
}

test "bursts of loss are recovered" (seed: u8) {
  fitted = fit(
    trace_of(Profile { loss_start: 100_000, loss_end: 400_000 }, seed, evenly(10_000, 1000, 100))
  )
  expect is_near(fitted.loss_start, 100_000, 15) and is_near(fitted.loss_end, 400_000, 15)
}

test "reordering is recovered, and isn't taken for jitter" (seed: u8) {
  link = Profile { jitter: 1000, reorder: 150_000, reorder_delay: 20_000 }
  fitted = fit(trace_of(link, seed, evenly(5000, 5000, 100)))
  expect is_near(fitted.reorder, 150_000, 15) and is_near(fitted.reorder_delay, 20_000, 2)
  expect is_near(fitted.jitter, 1000, 10)
}

test "packets that are far apart say nothing about reordering" {
  link = Profile { reorder: 50_000, reorder_delay: 20_000 }
  sparse = fit(trace_of(link, 1, evenly(500, second, 100)))
  expect sparse.reorder is none and sparse.reorder_delay is none

  dense = fit(trace_of(Profile {}, 1, evenly(500, 5000, 100)))
  expect dense.reorder == 0 and dense.reorder_delay is none
}

test "one overflow shows the queue, worked by hand" {
  // 30 packets fit, and a 31st wouldn't have, so the depth is put halfway between.
  link = Profile { delay: 10_000, rate: 8_000_000, queue: 30_200 }
  found = diagnose(trace_of(link, 1, evenly(50, 0, 1000)))
  expect found.profile.queue == 30_500
  expect found.profile.loss_start == 0 and found.profile.loss_end is none
  expect found.causes.count(loss => loss == :queue) == 20
}

test "a link that only overflows has no random loss" (seed: u8) {
  link = Profile {
    delay: 25_000,
    jitter: each(0, 3000),
    rate: each(500_000, 5_000_000),
    queue: 30_000,
  }

  fitted = fit(trace_of(link, seed, game(30, seed)))
  expect is_near(fitted.queue, 30_000, 5)
  expect fitted.loss_start == 0 and fitted.loss_end is none
}

// The link knows why it dropped each packet, and the fit sees only the trace.
test "no packet that the queue dropped is put down to random loss" (seed: u8) {
  link = Profile {
    delay: 25_000,
    jitter: 3000,
    rate: 2_000_000,
    queue: 30_000,
    loss_start: 20_000,
    loss_end: 400_000,
    reorder: 10_000,
    reorder_delay: 25_000,
  }

  packets = each(game(40, seed), evenly(5000, 3000, 1000))
  found = diagnose(trace_of(link, seed, packets))
  for at, fate in fates_of(link, seed, packets) {
    if fate is :lost(:queue) { expect found.causes[at] == :queue }
  }

  expect is_near(found.profile.queue, 30_000, 5)
}

test "random loss is recovered beside a queue that drops more" {
  link = Profile {
    jitter: 3000,
    rate: 2_000_000,
    queue: 20_000,
    loss_start: 20_000,
    loss_end: 400_000,
  }

  fitted = fit(trace_of(link, 1, game(300, 1)))
  expect is_near(fitted.loss_start, 20_000, 15) and is_near(fitted.loss_end, 400_000, 15)
}

test "a queue that never overflows has an unknown depth" {
  link = Profile {
    jitter: 3000,
    rate: 2_000_000,
    queue: 500_000,
    loss_start: each(0, 5000),
    loss_end: 300_000,
  }

  seed = each(1..=10)
  fitted = fit(trace_of(link, seed, game(30, seed)))
  expect fitted.rate is not none and fitted.queue is none
}

test "a queue that someone else fills explains losses, though its size is unknown" {
  // The delay climbs to 100 ms and stays there, while every third packet is lost.
  records = List.filled_by(3000, i => {
    phase = i % 300
    arrived: Micros? = if 250 <= phase < 290 and i % 3 == 0 {
      none
    } else {
      i * 20_000 + 10_000 + 2000 * (phase - 200).clamp(0, 50) - 10_000 * max(phase - 290, 0)
    }

    Record { sent: i * 20_000, size: 100, arrived }
  })

  found = diagnose(records)
  expect found.causes.has(:queue) and not found.causes.has(:random)
  expect found.profile.queue is none and found.profile.loss_start == 0
}

test "outages are recovered, and aren't counted as random loss" {
  link = Profile {
    outage_every: 10 * second,
    outage_length: second,
    loss_start: 20_000,
    loss_end: 400_000,
  }

  fitted = fit(trace_of(link, 1, evenly(30_000, 10_000, 100)))
  expect is_near(fitted.outage_every, 10 * second, 10) and is_near(fitted.outage_length, second, 15)
  expect is_near(fitted.loss_start, 20_000, 15) and is_near(fitted.loss_end, 400_000, 15)
}

test "a trace that ends in its only outage, with a large packet, gives no length for it" {
  link = Profile { delay: 20_000, jitter: 1000, rate: 2_000_000 }
  records = trace_of(link, 1, evenly(30, 0, 200) + evenly(200, 20_000, 200)[1..])
  lost = evenly(100, 20_000, 200) + [Packet { sent: 2 * second, size: 9000 }]
  found = diagnose(
    records + lost.map(packet => Record {
      sent: packet.sent + 4 * second,
      size: packet.size,
      arrived: none,
    })
  )
  expect found.causes.last() == some(some(Loss.queue))
    and found.causes.count(loss => loss == :outage) == 100
  expect found.profile.outage_every is none and found.profile.outage_length is none
}

test "bursts on sparse traffic aren't taken for outages" {
  fitted = fit(
    trace_of(
      Profile { loss_start: 20_000, loss_end: 250_000 },
      each(1..=5),
      evenly(5000, 100_000, 100),
    )
  )
  expect fitted.outage_every is none and fitted.outage_length is none
}

test "clocks that drift apart aren't taken for a bottleneck" {
  records = trace_of(Profile { delay: 25_000, jitter: 300 }, 1, evenly(7200, 16_667, 200))
  one_in = each(20_000, -20_000, 2500)
  drifted = records.map(record => Record {
    ..record,
    arrived: record.arrived.map(time => time + time / one_in),
  })

  expect fit(drifted).rate is none
}

const bare_bottleneck = Profile { delay: 20_000, rate: 2_000_000, queue: 40_000 }

test "packets that are lost behind the bottleneck don't spoil the fit" (seed: u8) {
  var records = trace_of(bare_bottleneck, 1, each(game(60, 1), evenly(10_000, 3000, 1000)))
  var rng = random.new(seed)

  // Under overload, the first packet is the only one that shows the delay of an empty queue.
  for edit record in records[1..] {
    if rng.chance(0.03) { record.arrived = none }
  }

  fitted = fit(records)
  expect fitted.rate == 2_000_000 and fitted.delay == 20_000 and fitted.jitter == 0
  expect is_near(fitted.queue, 40_000, 5)
}

test "an overflow isn't called random because the packet that filled the queue was lost later" {
  burst = evenly(60, 0, 1000)
  packets = burst + burst.map(packet => Packet { ..packet, sent: second })
  var records = trace_of(bare_bottleneck, 1, packets)
  records[99].arrived = none
  expect diagnose(records).causes[100..] == List.filled(20, some(Loss.queue))
}

test "someone else's downloads don't hide the bottleneck" {
  theirs = evenly(15_000, 4000, their_size).filter(packet => packet.sent % (7 * second) < second)
  packets = (game(60, 1) + theirs).sorted_by(packet => packet.sent)
  found =
    diagnose(trace_of(bare_bottleneck, 1, packets).filter(record => record.size != their_size))
  expect is_near(found.profile.rate, 2_000_000, 1) and is_near(found.profile.queue, 40_000, 15)
  expect not found.causes.has(:random)
}

test "a receiver that polls isn't taken for a bottleneck" {
  frame = 16_667
  records = evenly(2000, each(5000, 10_000, 12_000, 13_000, 16_000), 200).map(packet => Record {
    sent: packet.sent,
    size: packet.size,
    arrived: (packet.sent + 20_000).round_up(frame),
  })

  expect fit(records).rate is none
}

test "a growing queue that only other losses drain has an unknown depth" {
  link = each(
    Profile { jitter: 100, rate: 305_000, loss_start: 60_000, loss_end: 200_000 },
    Profile { jitter: 100, rate: 305_000, loss_start: 100_000, loss_end: 1_000_000 },
    Profile { jitter: 100, rate: 305_000, outage_every: 10 * second, outage_length: second },
  )
  fitted = fit(trace_of(link, each(1..=5), evenly(6000, 5000, 200)))
  expect fitted.queue is none and fitted.loss_start is not none
}

test "random losses near the top of a queue that never stops growing don't give it a depth" {
  link = Profile { rate: 417_637, loss_start: 60_000, loss_end: 200_000 }
  expect fit(trace_of(link, each(1..=10), evenly(6000, 1000, 200))).queue is none
}

// Small packets slip into a full queue more often than large ones, which gives the gap a false
// slope.
test "a small queue that's flooded with packets of all sizes shows its rate" {
  seed = each(1..=30)
  packets = of_all_sizes(6000, 1000, seed)
  link = Profile {
    jitter: 5000,
    rate: 350_000,
    queue: 4880,
    outage_every: 3 * second,
    outage_length: second,
  }

  expect is_near(fit(trace_of(link, seed, packets)).rate, 350_000, 1)
}

// The coarse passes of the search for a rate step over this one.
test "the overflows of a tiny queue that's flooded throughout aren't random loss" {
  seed = each(1..=10)
  link = Profile { jitter: 5000, rate: 400_000, queue: 2300 }
  found = diagnose(trace_of(link, seed, of_all_sizes(2000, 500, seed)))
  expect not found.causes.has(:random)
  expect is_near(found.profile.rate, 400_000, 1) and is_near(found.profile.queue, 2300, 5)
}

// With these seeds, a replay at about the rate of the deliveries stands out from its own noise.
test "heavy random loss isn't taken for a flood" {
  link = Profile { jitter: 7500, loss_start: 400_000, loss_end: 400_000 }
  seed = each(1476, 1934, 3092)
  expect fit(trace_of(link, seed, of_all_sizes(300, 5000, seed))).rate is none
}

test "a flooded queue of two packets shows its depth beside outages" {
  link = Profile { rate: 200_000, queue: 2500, outage_every: 3 * second, outage_length: second }
  expect is_near(fit(trace_of(link, each(1..=5), evenly(9000, 1000, 1000))).queue, 2500, 20)
}

// Unlike our link, most routers free a packet's room only once all of it has been sent.
fn through_router(packets: [Packet], micros_per_byte: Int, room: Int) -> List<Record> {
  var records = List<Record>(), waiting = List<(Int, Int)>()
  for packet in packets {
    waiting.retain(((leaves, _)) => leaves > packet.sent)
    var arrived: Micros? = none
    if waiting.sum(((_, size)) => size) + packet.size <= room {
      leaves = (waiting.last()?.0 else packet.sent) + packet.size * micros_per_byte
      waiting.push((leaves, packet.size))
      arrived = leaves
    }

    records.push(Record { sent: packet.sent, size: packet.size, arrived })
  }

  records
}

test "a queue that frees a whole packet at a time has no random loss" {
  found = diagnose(through_router(game(30, each(1..=10)), 22, each(3800, 5200, 6700, 40_000)))
  expect found.causes.has(:queue) and not found.causes.has(:random)
}

// The queue holds half a millisecond, which the jitter hides.
const shallow_queue = Profile { jitter: 15_000, rate: 60_000_000, queue: 4000 }

// Each packet gets its own jitter, so one's delay says nothing about the next one's.
fn scattered(link: Profile, seed: Int, packets: [Packet]) -> List<Record> {
  var rng = random.new(seed)
  trace_of(Profile { ..link, jitter: 0 }, seed, packets).map(record => Record {
    ..record,
    arrived: record.arrived.map(time => time + rng.between(0, link.jitter else 0)),
  })
}

test "overflows of a queue that's too shallow to show in the delays aren't random loss" {
  seed = each(1..=10)
  records = scattered(shallow_queue, seed, game(30, seed))
  found = diagnose(each(records, to_whole_milliseconds(records)))
  expect found.causes.has(:queue) and not found.causes.has(:random)
  expect found.profile.rate is none and found.profile.loss_start == 0
}

test "random loss is recovered beside a queue that's too shallow to show, or with no queue" {
  link = Profile { ..each(shallow_queue, Profile {}), loss_start: 20_000, loss_end: 400_000 }
  fitted = fit(scattered(link, 1, game(300, 1)))
  expect is_near(fitted.loss_start, 20_000, 15) and is_near(fitted.loss_end, 400_000, 15)
}

test "random losses during downloads aren't put down to a queue that isn't there" {
  link = Profile { jitter: 15_000, loss_start: 20_000, loss_end: 400_000 }
  seed = each(1..=10)
  expect not diagnose(scattered(link, seed, game(30, seed))).causes.has(:queue)
}

test "a clock that counts milliseconds doesn't round the rate" {
  link = Profile { delay: 20_000, jitter: each(1000, 2000), rate: 2_000_000, queue: 40_000 }
  seed = each(1..=10)
  expect is_near(
    fit(to_whole_milliseconds(trace_of(link, seed, game(30, seed)))).rate,
    2_000_000,
    1,
  )
}

test "a clock's rounding isn't taken for a very fast bottleneck" {
  link = Profile { delay: 20_000, rate: 12_700_000, queue: 4400 }
  rate = fit(to_whole_milliseconds(trace_of(link, 1, game(30, each(1..=10))))).rate
  expect rate is none or is_near(rate, 12_700_000, 25)
}

// The gaps before the largest packets can match some rate by chance.
test "jitter on evenly sent packets of all sizes isn't taken for a bottleneck" {
  link = Profile { delay: 20_000, jitter: each(300, 400, 500, 700) }
  seed = each(1..=5)
  expect fit(trace_of(link, seed, of_all_sizes(2000, 1100, seed))).rate is none
}

test "rounding even packets' times to milliseconds isn't taken for a bottleneck" {
  link = Profile {
    delay: each(633, 1614),
    jitter: each(5, 60),
    loss_start: each(0, 400_000),
    loss_end: 400_000,
  }

  seed = each(1..=3)
  records = trace_of(link, seed, of_all_sizes(2000, each(850, 1300, 2885), seed))
  expect fit(to_whole_milliseconds(records)).rate is none
}

// The claims take the fit's replay of the queue on trust. This one is in whole numbers.
test "no loss that the saved queue would drop is also counted as random" {
  seed = each(0..200)
  (link, packets) = made_up_link(seed)
  records = trace_of(link, seed, packets)
  found = diagnose(records)
  (some(rate), some(queue)) = (found.profile.rate, found.profile.queue) else return
  expect found.causes.has(:queue)

  var free_at = 0  // When the bottleneck will be free, multiplied by the rate.
  for at, record in records {
    done_at = max(free_at, record.sent * rate) + record.size * 8_000_000
    if record.arrived is not none {
      free_at = done_at
    } else if done_at - record.sent * rate > queue * 8_000_000 {
      expect found.causes[at] == :queue
    }
  }
}

test "made-up links' rates are recovered, and their overflows aren't called random" {
  var missed_overflows = List<Int>(), wrong_rate = List<Int>(), rates = 0
  for seed in 0..200 {
    (link, packets) = made_up_link(seed)
    found = diagnose(trace_of(link, seed, packets))
    for at, fate in fates_of(link, seed, packets) {
      if fate is :lost(:queue) and found.causes[at] == :random {
        missed_overflows.push_unique(seed)
      }
    }

    if found.profile.rate is none { continue }
    rates += 1
    if not is_near(found.profile.rate, link.rate else 0, 20) { wrong_rate.push(seed) }
  }

  expect wrong_rate == [] and rates >= 172

  // This link is flooded steadily, and its queue holds 3 ms under 16 ms of jitter. Neither the
  // delays nor the sending pattern show that queue, which README.md gives as a limit.
  expect missed_overflows == [36]
}

test "delays that never vary show no rate, jitter or reordering" (
  sent: List<(u16, u16, Bool)>,
  delay: u16,
) {
  records = sent.sorted().map(((time, size, is_lost)) => Record {
    sent: Int(time),
    size: max(Int(size), 1),
    arrived: if is_lost { none } else { Int(time) + delay },
  })

  fitted = fit(records)
  expect fitted.rate is none and (fitted.jitter else 0) == 0 and (fitted.reorder else 0) == 0
  expect fitted.delay
    == if records.any(record => record.arrived is not none) { some(Int(delay)) } else { none }
}

test "the fitted delay is never more than a packet took" (sent: List<(u16, u8, u16?)>) {
  records = sent.sorted_by(packet => packet.0).map(((time, size, delay)) => Record {
    sent: Int(time),
    size: 1 + 256 * Int(size),
    arrived: delay.map(micros => Int(time) + micros),
  })

  if fit(records).delay is some(least) {
    expect records.all(record => (record.delay() else least) >= least)
  }
}

// Puts off every packet from `first` on, as if the game had been closed for a while.
fn with_pause(records: [Record], first: Size, pause: Micros) -> List<Record> {
  records[..first] + records[first..].map(record => Record {
    sent: record.sent + pause,
    size: record.size,
    arrived: record.arrived.map(time => time + pause),
  })
}

const hour = 3600 * second

test "a pause after an outage isn't part of it, worked by hand" {
  // After 10 s the link is down for 2 s, and the player gives up. Later they play for 10 s more.
  records = List.filled_by(1100, at => Record {
    sent: at * 20_000,
    size: 100,
    arrived: if 500 <= at < 600 { none } else { at * 20_000 + 5000 },
  })

  // Another such outage could have been missed in any gap of 2 s, so the pause counts as that long.
  fitted = fit(with_pause(records, 600, hour))
  expect is_near(fitted.outage_length, 3 * second, 2)
    and is_near(fitted.outage_every, 24 * second, 1)
}

test "a pause between two sessions doesn't make outages rarer" {
  link = Profile { outage_every: 10 * second, outage_length: second }
  fitted = fit(with_pause(trace_of(link, 1, evenly(10_000, 20_000, 100)), 5000, 24 * hour))
  expect is_near(fitted.outage_every, 10 * second, 5) and is_near(fitted.outage_length, second, 15)
}

fn on_two_days(packets: [Packet]) -> List<Packet> {
  packets + packets.map(packet => Packet { ..packet, sent: packet.sent + 24 * hour })
}

test "a pause doesn't turn a shallow or flooded queue's overflows into random loss" {
  seed = each(1..=30)
  flooded = Profile { jitter: 5000, rate: 400_000, queue: 2300 }
  records = each(
    scattered(shallow_queue, seed, on_two_days(game(15, seed))),
    trace_of(flooded, seed, on_two_days(of_all_sizes(each(1000, 3000), 500, seed))),
  )
  found = diagnose(records)
  expect found.causes.has(:queue) and not found.causes.has(:random)
}

// A trace shows nothing of the link while nothing is sent. Every queue here drains in a minute.
test "how long a pause lasts makes no difference to the fit" {
  seed = each(0..100)
  (link, packets) = made_up_link(seed)
  records = trace_of(link, seed, packets)
  first = each(records.size / 2, (records.find_last_where(record => record.arrived is none) else 0))
  expect diagnose(with_pause(records, first, 60 * second))
    == diagnose(with_pause(records, first, 10_000 * hour))
}

// Nothing overtakes a held packet if those behind it are lost, so it looks like a rise in a queue.
test "a packet that's held back just before an outage doesn't show a queue" {
  link = Profile {
    delay: 10_000,
    rate: 12_000_000,
    outage_every: 8 * second,
    outage_length: 2 * second,
    reorder: 150_000,
    reorder_delay: 50_000,
  }

  seed = each(1..=10)
  found = diagnose(trace_of(link, seed, of_all_sizes(12_000, 8000, seed)))
  expect found.profile.queue is none and not found.causes.has(:queue)
}

// Their traffic is light, so these links' losses have nothing to do with how long a packet waits.
test "made-up links that never overflow are given no queue" {
  var given_size = List<Int>(), blamed = List<Int>()
  for seed in 0..200 {
    var rng = random.new(seed)
    link = Profile {
      ..made_up_link(seed).0,
      rate: any_scale(edit rng, 2_000_000, 50_000_000),
      queue: none,
      reorder: any_scale(edit rng, 10_000, 200_000),
      reorder_delay: any_scale(edit rng, 2000, 200_000),
    }

    found = diagnose(trace_of(link, seed, of_all_sizes(4000, 8000, seed)))
    if found.profile.queue is not none { given_size.push(seed) }
    if found.causes.has(:queue) { blamed.push(seed) }
  }

  // In these two, a lost packet happened to need more room than any that was delivered. That's
  // enough to suspect a full queue, but not to state its size.
  expect (given_size, blamed) == ([], [35, 150])
}

// Large packets take longer, which widens the gaps before them, though none has to wait.
test "a slow link that game traffic never fills isn't taken for a much slower one" {
  packets = game(60, 1, largest_download: 0, tick_rate: 128)
  rate = fit(trace_of(Profile { delay: 20_000, jitter: 2000, rate: 700_000 }, 1, packets)).rate
  expect rate is none or is_near(rate, 700_000, 20)
}

test "a rate that's stated for a link with room to spare is about right" {
  var wrong_rate = List<Int>(), rates = 0
  for seed in 0..300 {
    var rng = random.new(seed)
    gap = any_scale(edit rng, 2000, 50_000)
    sent_rate = 730 * 8 * second / gap  // These packets average 730 bytes.
    rate = any_scale(edit rng, sent_rate * 3 / 2, sent_rate * 8)
    link = Profile { delay: 20_000, jitter: any_scale(edit rng, gap / 50, gap), rate }
    fitted = fit(trace_of(link, seed, of_all_sizes(3000, gap, seed)))
    if fitted.rate is none { continue }
    rates += 1
    if not is_near(fitted.rate, rate, 20) { wrong_rate.push(seed) }
  }

  expect wrong_rate == [] and rates >= 197
}

test "overflows aren't called random when wifi follows a slow line" {
  var records = trace_of(Profile { ..quiet_link, rate: 2_000_000, queue: 12_000 }, 1, game(600, 1))
  var deliveries = 0
  for edit record in records {
    if record.arrived is none { continue }
    if deliveries % 500 >= 490 { record.arrived = none }
    deliveries += 1
  }

  // The wifi lost 1.51%.
  at_random = diagnose(records).causes.count(loss => loss == :random)
  expect 120 <= at_random * 10_000 / records.size < 155
}

// Each packet that gets through the link then has to cross a second one, which loses bursts.
fn with_bursts_behind(line: Profile, seed: Int, packets: [Packet]) -> List<Fate> {
  var rng = random.stream(seed, 1)
  wifi = Profile {
    loss_start: any_scale(edit rng, 2000, 20_000),
    loss_end: any_scale(edit rng, 100_000, 1_000_000),
  }

  var first = Link.new(line, seed), next = Link.new(wifi, seed + 1)
  packets.map(packet => {
    fate = first.send(packet)
    if fate is :arrived(_) and next.send(packet) is :lost(loss) { Fate.lost(loss) } else { fate }
  })
}

test "made-up links' overflows aren't called random if bursts strike behind the bottleneck too" {
  var missed_overflows = List<Int>(), lost_at_random = 0, found_at_random = 0
  for seed in 0..200 {
    (line, packets) = made_up_link(seed)
    fates = with_bursts_behind(line, seed, packets)
    found = diagnose(records_of(packets, fates))
    for at, fate in fates {
      if fate is :lost(:random) { lost_at_random += 1 }
      if found.causes[at] != :random { continue }
      if fate is :lost(:random) { found_at_random += 1 }
      if fate is :lost(:queue) { missed_overflows.push_unique(seed) }
    }
  }

  // This is the link whose queue doesn't show even without those bursts.
  expect missed_overflows == [36]
  expect found_at_random > lost_at_random * 3 / 4
}

// A plain replay, in whole numbers, of the rule for which losses are the queue's.
test "no loss is random if it would have overflowed had the earlier ones taken their room" {
  seed = each(0..200)
  (line, packets) = made_up_link(seed)
  fates = each(fates_of(line, seed, packets), with_bursts_behind(line, seed, packets))
  found = diagnose(records_of(packets, fates))
  (some(rate), some(queue)) = (found.profile.rate, found.profile.queue) else return

  var free_at = 0  // When the bottleneck will be free, multiplied by the rate.
  for at, packet in packets {
    done_at = max(free_at, packet.sent * rate) + packet.size * 8_000_000
    latest = packet.sent * rate + queue * 8_000_000
    match found.causes[at] {
      none => free_at = min(done_at, latest)
      some(:random) => {
        expect done_at <= latest
        free_at = done_at
      }
      some(:outage) => expect done_at <= latest
      some(:queue) => {}
    }
  }
}

test "a burst's packets take room in the queue, and an outage's take none, worked by hand" {
  // The first download just fills the queue. All of the second is lost, and the ticks around it.
  second_download = evenly(60, 0, 1000).map(packet => Packet { ..packet, sent: 2_010_000 })
  packets = evenly(40, 0, 1000) + evenly(200, 20_000, 100)[1..] + second_download
  (reach, overflows) = each((20_000, 20), (500_000, 0))
  var records = trace_of(bare_bottleneck, 1, packets.sorted_by(packet => packet.sent))
  for edit record in records {
    if (record.sent - 2_010_000).abs() < reach { record.arrived = none }
  }

  expect diagnose(records).causes.count(loss => loss == :queue) == overflows
}

fn ticks(length: Int) -> List<Packet> { game(length, 1, largest_download: 0) }

test "clock drift isn't saved as jitter" {
  fitted = fit(with_drift(trace_of(quiet_link, 1, ticks(600)), each(50, -50)))
  expect is_near(fitted.delay, 20_000, 10) and is_near(fitted.jitter, 1000, 10)
}

test "drift with no noise is removed exactly" {
  records = trace_of(Profile { delay: 20_000 }, 1, evenly(121, 500_000, 200))
  expect fit(with_drift(records, each(50, -400, 500, -500)))
    == Profile { delay: 20_000, jitter: 0, loss_start: 0 }
}

test "drift makes little difference to the fit of a made-up link" {
  var differing = List<Int>()
  for seed in 0..200 {
    var rng = random.stream(seed, 1)
    link = Profile { ..made_up_link(seed).0, rate: any_scale(edit rng, 500_000, 50_000_000) }
    records = trace_of(link, seed, if rng.chance(0.5) { game(30, seed) } else { ticks(30) })
    ppm = any_scale(edit rng, 5, 500) * if rng.chance(0.5) { 1 } else { -1 }
    (steady, drifting) = (fit(records), fit(with_drift(records, ppm)))

    // A drift that adds up to a small part of the jitter may be lost in it.
    noise = (steady.jitter else 0) / 4 + 2
    is_alike = [Field.delay_us, :jitter_us, :rate_bits_per_s, :queue_bytes].all(field => {
      expected = steady.get(field) else return drifting.get(field) is none
      slack = if field is :delay_us | :jitter_us { noise } else { expected / 10 }
      drifting.get(field) is some(found) and (found - expected).abs() <= slack
    })

    if not is_alike { differing.push(seed) }
  }

  expect differing == []
}

test "the base delay is the one at the trace's start, whatever is lost or paused after it" {
  records = trace_of(quiet_link, 1, ticks(60)).map(record => Record {
    sent: record.sent + hour,
    size: record.size,
    arrived: if record.sent < 20 * second { none } else { record.arrived.map(time => time + hour) },
  })

  // The clocks were 360 ms apart by then.
  fitted = fit(with_drift(with_pause(records, 2400, each(0, 24 * hour)), 100))
  expect ((fitted.delay else 0) - 380_000).abs() < 20 and is_near(fitted.jitter, 1000, 5)
}

test "drift is found across a time of congestion" {
  calm = trace_of(quiet_link, 1, ticks(120))
  records = with_extra_delay(calm, sent => max(20 * second - (sent - 60 * second).abs(), 0) / 200)
  expect (diagnose(with_drift(records, -100)).drift.slope + 0.0001).abs() < 0.000001
}

// Delays that aren't one steady slope of up to 500 ppm. Each changes by 6 ms or more in a minute.
type Unsteady = early_step | late_step | early_ramp | late_ramp | hill | steep_rise | steep_fall

fn Unsteady.delay_at(self, time: Int) -> Int {
  match self {
    :early_step => if time < 5 * second { 0 } else { 6000 }
    :late_step => if time < 35 * second { 6000 } else { 0 }
    :early_ramp => min(time, 45 * second) / 5000
    :late_ramp => max(time - 15 * second, 0) / 5000
    :hill => min(time, 60 * second - time) / 5000
    :steep_rise => time / 1900
    :steep_fall => (60 * second - time) / 1900
  }
}

test "only a steady slope of up to 500 ppm is taken for drift" {
  shape = each(Unsteady.all)
  records = trace_of(quiet_link, each(1..=3), ticks(60))
  expect_nothing_removed(with_extra_delay(records, sent => shape.delay_at(sent)))
}

test "noise isn't taken for drift" {
  packets = evenly(each(3, 6, 10, 30, 300), second, 200)
  expect_nothing_removed(trace_of(quiet_link, each(0..100), packets))
}

fn expect_nothing_removed(records: [Record]) {
  delays = records.filter_map(record => record.delay()).sorted()
  fitted = fit(records)
  expect fitted.delay == delays[0]
  expect fitted.jitter == (delays[(delays.size * 9).ceil_div(10) - 1] - delays[0]) * 10 / 9
}

test "holds that nothing overtook aren't counted again as jitter" {
  link = Profile { ..quiet_link, reorder: 150_000, reorder_delay: 10_000 }
  fitted = fit(trace_of(link, 1, game(600, 1)))
  expect is_near(fitted.reorder_delay, 10_000, 2) and is_near(fitted.jitter, 1000, 10)
}

// Each link is also fitted without its holds, with the same luck otherwise.
test "made-up links' holds don't change their jitter" {
  var differing = List<Int>(), reordered = 0
  for seed in 0..200 {
    var rng = random.stream(seed, 1)
    (line, packets) = made_up_link(seed)
    link = Profile {
      ..line,
      reorder: any_scale(edit rng, 50_000, 400_000),
      reorder_delay: any_scale(edit rng, 2000, 30_000),
    }

    held = fit(trace_of(link, seed, packets))
    if held.reorder_delay is none { continue }
    reordered += 1
    expected = fit(trace_of(Profile { ..link, reorder: 0 }, seed, packets)).jitter else 0
    if ((held.jitter else 0) - expected).abs() > expected / 2 + 2 { differing.push(seed) }
  }

  // On 26 and 147, the hold itself is measured at under half its length. On the others the holds
  // hide a fast link's rate, so its time at the bottleneck is taken for jitter.
  expect differing == [26, 53, 73, 121, 147] and reordered >= 170
}

test "holds don't change the jitter if the rate is read from the gaps" {
  link = Profile {
    ..bare_bottleneck,
    jitter: 200,
    rate: 600_000,
    reorder: 200_000,
    reorder_delay: 3000,
  }

  seed = each(1..=5)
  var records = trace_of(link, seed, game(60, seed)), rng = random.new(seed)
  for edit record in records {
    if rng.chance(0.05) { record.arrived = none }
  }

  expect is_near(fit(records).jitter, 200, 20)
}

fn with_stalls(link: Profile, seed: Int) -> Profile {
  var rng = random.stream(seed, 2)
  length = any_scale(edit rng, 160_000, 600_000)
  Profile {
    ..link,
    stall_every: length * any_scale(edit rng, 300, 800) / 100,
    stall_length: length,
  }
}

test "made-up links' stalls are recovered, and their overflows aren't called anything else" {
  var missed_overflows = List<Int>(), wrong_rate = List<Int>(), wrong_stalls = List<Int>()
  for seed in 0..200 {
    link = with_stalls(made_up_link(seed).0, seed)
    packets = if seed % 2 == 0 { game(30, seed) } else { of_all_sizes(5000, 6000, seed) }
    found = diagnose(trace_of(link, seed, packets))
    for at, fate in fates_of(link, seed, packets) {
      if fate is :lost(:queue) and found.causes[at] != :queue { missed_overflows.push_unique(seed) }
    }

    // An outage can hide a stall, or a part of one.
    Profile { rate, stall_every, stall_length, .. } = found.profile
    if rate is not none and not is_near(rate, link.rate else 0, 20) { wrong_rate.push(seed) }
    if not is_near(stall_every, link.stall_every else 0, 30)
        or not is_near(stall_length, link.stall_length else 0, 15) {
      wrong_stalls.push(seed)
    }
  }

  expect (missed_overflows, wrong_rate, wrong_stalls) == ([], [], [])
}

test "made-up links with no stalls are given none" {
  seed = each(0..200)
  (line, packets) = made_up_link(seed)
  fates = each(fates_of(line, seed, packets), with_bursts_behind(line, seed, packets))
  expect diagnose(records_of(packets, fates)).stalls == Stalls {}
}

// Loses about one in this many of the packets that got through the bottleneck.
fn with_losses_behind(fates: [Fate], one_in: Int, seed: Int) -> List<Fate> {
  var rng = random.stream(seed, 1)
  fates.map(fate => if fate is :arrived(_) and rng.below(one_in) == 0 {
    Fate.lost(:random)
  } else {
    fate
  })
}

test "losses behind a queue that never stops growing don't bend its rate, worked by hand" {
  link = Profile { delay: 25_000, jitter: 0, rate: 2_000_000 }
  var records = trace_of(link, 1, evenly(1000, 4000, 1200))
  for at in [58, 65, 245, 260, 289, 325, 339, 344, 346, 349, 410, 481, 551, 578, 614] {
    records[at].arrived = none
  }

  // 15 of the 984 deliveries before the last are followed by a loss.
  expect fit(records) == Profile { ..link, loss_start: 15_244, loss_end: 1_000_000, reorder: 0 }
}

test "a speed test that loses a little behind the bottleneck gets about its link" {
  link = Profile { delay: 25_000, jitter: 3000, rate: 2_000_000, queue: 64_000 }
  packets = each(evenly(75_000, 4000, 1200), game(60, 1, largest_download: 0, tick_rate: 1300))
  fitted =
    fit(records_of(packets, with_losses_behind(fates_of(link, 1, packets), each(300, 50), 1)))
  expect is_near(fitted.delay, 25_000, 10) and is_near(fitted.jitter, 3000, 35)
  expect is_near(fitted.rate, 2_000_000, 2) and is_near(fitted.queue, 64_000, 5)
}

test "made-up links that are never idle are recovered, whatever is lost behind the bottleneck" {
  var wrong = List<Int>(), missed_overflows = List<Int>()
  for seed in 0..100 {
    var rng = random.stream(seed, 3)
    (jitter, rate) = (any_scale(edit rng, 1, 3000) - 1, any_scale(edit rng, 500_000, 5_000_000))
    queue = any_scale(edit rng, 30_000, 150_000)
    link = Profile { delay: 25_000, jitter, rate, queue }
    sent_rate = rate + rate * any_scale(edit rng, 4, 50) / 100
    packets = if seed % 2 == 0 {
      evenly(10_000, 1200 * 8 * second / sent_rate, 1200)
    } else {
      of_all_sizes(10_000, 730 * 8 * second / sent_rate, seed)
    }

    fates = with_losses_behind(fates_of(link, seed, packets), any_scale(edit rng, 20, 500), seed)
    Diagnosis { profile: fitted, causes, .. } = diagnose(records_of(packets, fates))
    if not is_near(fitted.delay, 25_000, 10)
        or ((fitted.jitter else 0) - jitter).abs() > jitter / 2 + 20
        or not is_near(fitted.rate, rate, 3)
        or not is_near(fitted.queue, queue, 10) {
      wrong.push(seed)
    }

    for at, fate in fates {
      if fate is :lost(:queue) and causes[at] != :queue { missed_overflows.push_unique(seed) }
    }
  }

  expect (wrong, missed_overflows) == ([], [])
}
