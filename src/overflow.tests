import random
import ./fit { diagnose }
import ./link { Fate }
import ./profile { Profile }
import ./samples { any_scale, evenly, fates_of, game, is_near, made_up_link, records_of, trace_of }
import ./trace { Packet, count_lost, second }

const calm = Profile { delay: 20_000, jitter: 1000 }

fn roughened(link: Profile, jitter: Micros = 8000) -> Profile {
  Profile { ..link, jitter, loss_start: 50_000, loss_end: 400_000 }
}

data Span { start: Int, length: Int }

fn Span.has(self, time: Int) -> Bool { @start <= time < @start + @length }

fn seconds(from: Int, to: Int) -> Span {
  Span { start: from * second, length: (to - from) * second }
}

// Takes the rough link's fates for what's sent in the spells, and the usual link's for the rest.
fn with_spells(
  usual: Profile,
  rough: Profile,
  spans: [Span],
  seed: Int,
  packets: [Packet],
) -> List<Fate> {
  var fates = fates_of(usual, seed, packets)
  for at, fate in fates_of(rough, seed, packets) {
    if spans.any(span => span.has(packets[at].sent)) { fates[at] = fate }
  }

  fates
}

test "a bad spell doesn't give a size to a queue that never overflowed" {
  link = Profile { ..calm, rate: each(2_000_000, 10_000_000) }
  packets = game(300, 1)
  fates = with_spells(link, roughened(link), [seconds(120, 180)], 1, packets)
  fitted = diagnose(records_of(packets, fates)).profile
  expect fitted.rate is not none
  expect fitted.queue == none
}

// The claims take the fit's replay of the queue on trust. This one is in whole numbers.
test "no delivery plainly exceeds the saved queue, whatever changes for a while" {
  seed = each(0..200)
  var rng = random.stream(seed, 3)
  (line, packets) = made_up_link(seed)
  link = Profile { ..line, queue: if rng.chance(0.5) { line.queue } else { none } }
  changed = Profile {
    ..roughened(link, any_scale(edit rng, 1, 20_000)),
    delay: (link.delay else 0) + any_scale(edit rng, 1, 20_000),
    queue: if rng.chance(0.3) { any_scale(edit rng, 500, 20_000) } else { link.queue },
  }

  fifth = (packets.last()?.sent else 0) / 5
  spell = Span { start: 2 * fifth, length: fifth }
  records = records_of(packets, with_spells(link, changed, [spell], seed, packets))
  Profile { rate: some(rate), queue: some(queue), jitter: some(jitter), .. } =
    diagnose(records).profile else return

  delivered = records.filter(record => record.arrived is not none)
  largest = delivered.map(record => record.size).max() else 0
  noise = largest + jitter * rate / 8_000_000 + 1
  var free_at = 0  // When the bottleneck will be free, multiplied by the rate.
  for record in delivered {
    done_at = max(free_at, record.sent * rate) + record.size * 8_000_000

    // The fitted rate may be a little low, but nothing left later than its arrival allows.
    free_at = min(done_at, ((record.arrived else 0) - (link.delay else 0)) * rate)
    expect record.size <= queue
    expect (free_at - record.sent * rate) / 8_000_000 <= queue + noise
  }
}

test "a queue keeps its size if losses also rise well below it" {
  // The spell's delay stays up, so it passes for someone else's traffic in a shallower queue.
  link = Profile { ..calm, rate: 2_000_000, queue: 100_000 }
  longer = Profile { ..roughened(link), delay: 40_000 }
  packets = game(300, 1)
  fates = with_spells(link, longer, [seconds(120, 180)], 1, packets)
  expect is_near(diagnose(records_of(packets, fates)).profile.queue, 100_000, 2)
}

fn expect_all_random(records: [Record]) -> Profile {
  found = diagnose(records)
  expect found.causes.count(loss => loss == :random) == count_lost(records)
  expect found.profile.queue is none and found.count_left_out(records) == 0
  found.profile
}

test "a bad spell's losses are random, and the imitation loses about as many" {
  one_minute: List<Span> = [seconds(120, 180)]
  (rate, largest_download, jitter, spans) = each<(Rate?, Int, Int, List<Span>)>(
    (2_000_000, 100, 8000, one_minute),
    (10_000_000, 100, 8000, one_minute),
    (none, 100, 8000, one_minute),
    (none, 0, 8000, one_minute),
    (none, 100, 8000, List.filled_by(6, i => seconds(20 + 45 * i, 25 + 45 * i))),
    (none, 100, 2000, one_minute),
  )
  link = Profile { ..calm, rate }
  packets = game(300, 1, largest_download)
  records = records_of(packets, with_spells(link, roughened(link, jitter), spans, 1, packets))
  fitted = expect_all_random(records)
  expect is_near(count_lost(trace_of(fitted, 1, packets)), count_lost(records), 20)
}

// Ticks at 50 Hz for 40 s, with a download every 2 s.
fn short_session() -> List<Packet> {
  var packets = evenly(2000, 20_000, 200)
  for i in 0..20 {
    for packet in evenly([40, 60, 20, 50, 30][i % 5], 100, 1200) {
      packets.push(Packet { ..packet, sent: packet.sent + (2 * i + 1) * second })
    }
  }

  packets.sorted_by(packet => packet.sent)
}

test "so are a short trace's, with one spell or three" {
  ticks = evenly(2000, 20_000, 200)
  one: List<Span> = [seconds(14, 26)]
  three: List<Span> = [seconds(6, 9), seconds(18, 21), seconds(30, 34)]
  (link, packets, jitter, spans) = each(
    (Profile { ..calm, rate: 8_000_000 }, short_session(), 8000, one),
    (calm, ticks, 8000, one),
    (calm, ticks, 4000, three),
  )
  fates = with_spells(link, roughened(link, jitter), spans, each(1..=10), packets)
  _ = expect_all_random(records_of(packets, fates))
}
