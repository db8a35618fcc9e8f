import random
import ./fit { Diagnosis, diagnose }
import ./link { Fate }
import ./profile { Profile, Rate }
import ./samples {
  Span, any_scale, evenly, game, is_near, quiet_link, records_of, roughened, seconds, spliced,
  their_size, to_whole_milliseconds, trace_of, with_extra_delay, with_other_traffic,
}
import ./trace { Packet, count_lost, second }

// Each packet arrives with its excess, in microseconds. Returns which of them stay up.
fn staying_up(excesses: [Int], gap: Int = 20_000) -> List<Int> {
  records = List.filled_by(excesses.size, at => Record {
    sent: at * gap,
    size: 200,
    arrived: at * gap + excesses[at],
  })

  passages = excesses.map(excess => Passage { queued: 0.0, excess: F64(excess) })
  sightings_in(records, passages, List.filled(records.size, 0))
    .filter(sighting => sighting.stays_up)
    .map(sighting => sighting.at)
}

fn jitter(count: Size, width: Int, seed: Int) -> List<Int> {
  var rng = random.new(seed)
  List.filled_by(count, _ => rng.between(0, width))
}

expect staying_up([]) == []
expect staying_up(List.filled(100, 0)) == []

test "jitter doesn't stay up, even where a spell begins or ends" {
  seed = each(1..=20)
  calm = jitter(each(0, 100, 108), each(0, 1000), seed)
  expect staying_up(calm + jitter(200, each(2000, 8000), seed) + calm) == []
}

test "a short wait in a deep queue stays up, and so does a long one in a shallow queue" {
  (count, depth) = each((2, 60_000), (100, 12_000))
  var excesses = jitter(400, 8000, each(1..=20))
  for edit excess in excesses[200..200 + count] { excess += depth }
  (excesses[199], excesses[200 + count]) = (0, 0)
  expect staying_up(excesses) == List.filled_by(count, at => 200 + at)
}

test "a queue that keeps filling and emptying stays up, though it comes back to the base" {
  excesses = List.filled_by(400, at => at % 8 * 2000)
  expect staying_up(excesses) == List.filled_by(400, at => at).filter(at => at % 8 > 0)
}

test "a queue that a single burst fills stays up" {
  excesses = List.filled(4000, 0) + List.filled_by(20, at => 100 + 100 * at) + List.filled(4000, 0)
  expect staying_up(excesses, gap: 100) == List.filled_by(20, at => 4000 + at)
}

fn expect_all_random(records: [Record]) -> Profile {
  found = diagnose(records)
  expect found.causes.count(loss => loss == :random) == count_lost(records)
  expect found.profile.queue is none and found.count_left_out(records) == 0
  found.profile
}

test "a bad spell's losses are random, and the imitation loses about as many" {
  one_minute: List<Span> = [seconds(120, 180)]
  (rate, largest_download, jitter, spans) = each<(Rate?, Int, Int, List<Span>)>(
    (2_000_000, 100, 8000, one_minute),
    (10_000_000, 100, 8000, one_minute),
    (none, 100, 8000, one_minute),
    (none, 0, 8000, one_minute),
    (none, 100, 8000, List.filled_by(6, i => seconds(20 + 45 * i, 25 + 45 * i))),
    (none, 100, 2000, one_minute),
  )
  link = Profile { ..quiet_link, rate }
  packets = game(300, 1, largest_download)
  records = records_of(packets, spliced(link, roughened(link, jitter), spans, 1, packets))
  fitted = expect_all_random(records)
  expect is_near(count_lost(trace_of(fitted, 1, packets)), count_lost(records), 20)
}

// Ticks at 50 Hz for 40 s, with a download every 2 s.
fn short_session() -> List<Packet> {
  var packets = evenly(2000, 20_000, 200)
  for i in 0..20 {
    for packet in evenly([40, 60, 20, 50, 30][i % 5], 100, 1200) {
      packets.push(Packet { ..packet, sent: packet.sent + (2 * i + 1) * second })
    }
  }

  packets.sorted_by(packet => packet.sent)
}

test "a short trace's losses are random, with one bad spell or three" {
  ticks = evenly(2000, 20_000, 200)
  one: List<Span> = [seconds(14, 26)]
  three: List<Span> = [seconds(6, 9), seconds(18, 21), seconds(30, 34)]
  (link, packets, jitter, spans) = each(
    (Profile { ..quiet_link, rate: 8_000_000 }, short_session(), 8000, one),
    (quiet_link, ticks, 8000, one),
    (quiet_link, ticks, 4000, three),
  )
  fates = spliced(link, roughened(link, jitter), spans, each(1..=10), packets)
  _ = expect_all_random(records_of(packets, fates))
}

// From one spell to eight, each of 1 to 12 s, in a minute.
fn made_up_spans(edit rng: random.Rng) -> List<Span> {
  length = any_scale(edit rng, second, 12 * second)
  List.filled_by(rng.between(1, 8), _ => Span { start: rng.below(60 * second), length })
}

// Each link is also fitted with the same losses, but no more jitter in its spells.
test "more jitter in made-up spells doesn't turn their random losses into a queue's" {
  var turned = List<Int>()
  for seed in 0..200 {
    var rng = random.stream(seed, 3)
    link = Profile {
      delay: any_scale(edit rng, 100, 200_000),
      jitter: any_scale(edit rng, 1, 2000) - 1,
      rate: if rng.chance(0.5) { any_scale(edit rng, 1_000_000, 10_000_000) } else { none },
      loss_start: if rng.chance(0.3) { 2000 } else { 0 },
      loss_end: 400_000,
      reorder: if rng.chance(0.3) { 20_000 } else { 0 },
      reorder_delay: 20_000,
    }

    packets = game(60, seed, largest_download: if rng.chance(0.5) { 100 } else { 0 })
    spans = made_up_spans(edit rng)
    at_random = [link.jitter else 0, any_scale(edit rng, 2000, 30_000)].map(jitter => {
      fates = spliced(link, roughened(link, jitter), spans, seed, packets)
      diagnose(records_of(packets, fates)).causes.count(loss => loss == :random)
    })

    // A loss that's within the jitter of the highest delivery is still suspect.
    if at_random[1] < at_random[0] * 95 / 100 { turned.push(seed) }
  }

  expect turned == []
}

test "a spell doesn't make a lasting step in the delay pass for a queue" {
  link = Profile { ..quiet_link, loss_start: 3000, loss_end: 400_000 }
  seed = each(1..=10)
  packets = game(300, seed)
  fates = spliced(link, roughened(link), [seconds(60, 120)], seed, packets)
  _ = expect_all_random(
    with_extra_delay(records_of(packets, fates), sent => if sent < 240 * second {
      0
    } else {
      10_000
    })
  )
}

test "a slight spell is found on a clock that counts milliseconds" {
  seed = each(1..=10)
  packets = game(120, seed)
  fates = spliced(quiet_link, roughened(quiet_link, 3000), [seconds(40, 70)], seed, packets)
  _ = expect_all_random(to_whole_milliseconds(records_of(packets, fates)))
}

fn expect_overflows_found(packets: [Packet], fates: [Fate]) -> Diagnosis {
  found = diagnose(records_of(packets, fates))
  expect fates.has(:lost(:queue))
  for at, fate in fates {
    if fate is :lost(:queue) { expect found.causes[at] == :queue }
  }

  found
}

test "a spell of jitter alone leaves a queue's overflows and its size as they are" {
  link = Profile { ..quiet_link, rate: 2_000_000, queue: 32_000 }
  jittery = Profile { ..link, jitter: 8000 }
  packets = short_session()
  fates = spliced(link, jittery, [seconds(12, 22)], each(1..=10), packets)
  fitted = expect_overflows_found(packets, fates).profile
  expect is_near(fitted.queue, 32_000, 2) and fitted.loss_start == 0
}

fn expect_most_random_found(found: Diagnosis, fates: [Fate]) {
  expect found.causes.count(loss => loss == :random)
    >= fates.count(fate => fate is :lost(:random)) * 3 / 4
}

test "downloads' overflows are told from a bad spell's losses" {
  (rate, queue) = each((2_000_000, 30_000), (2_000_000, 90_000), (10_000_000, 80_000))
  link = Profile { ..quiet_link, rate, queue }
  seed = each(1..=10)
  packets = game(120, seed)
  fates = spliced(link, roughened(link), [seconds(40, 80)], seed, packets)
  found = expect_overflows_found(packets, fates)
  expect_most_random_found(found, fates)
  expect is_near(found.profile.queue, queue, 5)
}

// Returns our packets' fates, if someone else sends 5 Mbit/s for a while, and there's a bad spell
// from 20 s to 40 s.
fn beside_other_traffic(link: Profile, busy: Span, seed: Int, ours: [Packet]) -> List<Fate> {
  packets = with_other_traffic(ours, busy, seed)
  var fates = List<Fate>()
  for at, fate in spliced(link, roughened(link), [seconds(20, 40)], seed, packets) {
    if packets[at].size != their_size { fates.push(fate) }
  }

  fates
}

test "a queue that someone else fills explains its losses, in a bad spell or apart from it" {
  link = Profile { ..quiet_link, rate: 4_000_000, queue: each(20_000, 40_000, 100_000) }
  ours = evenly(5000, 20_000, 1200)
  fates = beside_other_traffic(link, each(seconds(30, 32), seconds(60, 68)), each(1..=10), ours)
  expect_most_random_found(expect_overflows_found(ours, fates), fates)
}

// Small packets mostly slip into a full queue.
test "a queue that someone else fills explains its losses even if a spell loses more" {
  link = Profile { ..quiet_link, rate: 4_000_000, queue: each(40_000, 300_000) }
  ours = evenly(5000, 20_000, 300)
  fates = beside_other_traffic(link, seconds(60, 68), each(1..=10), ours)
  expect_most_random_found(expect_overflows_found(ours, fates), fates)
}
