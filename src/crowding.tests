import ./fit { diagnose }
import ./link { Loss }
import ./profile { Profile }
import ./samples {
  bare_bottleneck, evenly, fates_of, game, made_up_link, quiet_link, records_of, trace_of,
  with_bursts_behind,
}
import ./trace { Packet, second }

test "an overflow isn't called random because the packet that filled the queue was lost later" {
  burst = evenly(60, 0, 1000)
  packets = burst + burst.map(packet => Packet { ..packet, sent: second })
  var records = trace_of(bare_bottleneck, 1, packets)
  records[99].arrived = none
  expect diagnose(records).causes[100..] == List.filled(20, some(Loss.queue))
}

test "a burst's packets take room in the queue, and an outage's take none, worked by hand" {
  // The first download just fills the queue. All of the second is lost, and the ticks around it.
  second_download = evenly(60, 0, 1000).map(packet => Packet { ..packet, sent: 2_010_000 })
  packets = evenly(40, 0, 1000) + evenly(200, 20_000, 100)[1..] + second_download
  (reach, overflows) = each((20_000, 20), (500_000, 0))
  var records = trace_of(bare_bottleneck, 1, packets.sorted_by(packet => packet.sent))
  for edit record in records {
    if (record.sent - 2_010_000).abs() < reach { record.arrived = none }
  }

  expect diagnose(records).causes.count(loss => loss == :queue) == overflows
}

test "overflows aren't called random when wifi follows a slow line" {
  var records = trace_of(Profile { ..quiet_link, rate: 2_000_000, queue: 12_000 }, 1, game(600, 1))
  var deliveries = 0
  for edit record in records {
    if record.arrived is none { continue }
    if deliveries % 500 >= 490 { record.arrived = none }
    deliveries += 1
  }

  // The wifi lost 1.51%.
  at_random = diagnose(records).causes.count(loss => loss == :random)
  expect 120 <= at_random * 10_000 / records.size < 155
}

test "made-up links' overflows aren't called random if bursts strike behind the bottleneck too" {
  var missed_overflows = List<Int>(), lost_at_random = 0, found_at_random = 0
  for seed in 0..200 {
    (line, packets) = made_up_link(seed)
    fates = with_bursts_behind(line, seed, packets)
    found = diagnose(records_of(packets, fates))
    for at, fate in fates {
      if fate is :lost(:random) { lost_at_random += 1 }
      if found.causes[at] != :random { continue }
      if fate is :lost(:random) { found_at_random += 1 }
      if fate is :lost(:queue) { missed_overflows.push_unique(seed) }
    }
  }

  // This is the link whose queue doesn't show even without those bursts.
  expect missed_overflows == [36]
  expect found_at_random > lost_at_random * 3 / 4
}

// A plain replay, in whole numbers, of the rule for which losses are the queue's.
test "no loss is random if it would have overflowed had the earlier ones taken their room" {
  seed = each(0..200)
  (line, packets) = made_up_link(seed)
  fates = each(fates_of(line, seed, packets), with_bursts_behind(line, seed, packets))
  found = diagnose(records_of(packets, fates))
  (some(rate), some(queue)) = (found.profile.rate, found.profile.queue) else return

  var free_at = 0  // When the bottleneck will be free, multiplied by the rate.
  for at, packet in packets {
    done_at = max(free_at, packet.sent * rate) + packet.size * 8_000_000
    latest = packet.sent * rate + queue * 8_000_000
    match found.causes[at] {
      none => free_at = min(done_at, latest)
      some(:random) => {
        expect done_at <= latest
        free_at = done_at
      }
      some(:outage) => expect done_at <= latest
      some(:queue) => {}
    }
  }
}
