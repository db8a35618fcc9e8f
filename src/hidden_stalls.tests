import random
import ./fit
import ./link { Loss }
import ./profile { Profile }
import ./samples {
  any_scale, cafe, causes_in, evenly, game, is_near, profile_of, slow_line, their_size, trace_of,
  with_losses,
}
import ./trace { Packet, Record, count_lost, second }

// Ticks at 25 Hz for 36 s, with a small download and a stall every 3 s. In these seconds, an outage
// follows the stall's first packet.
fn with_outages_in_stalls(starts: [Int]) -> List<Record> {
  var packets = evenly(901, 40_000, 100)
  for start in 10_000..36 * second by 3 * second {
    packets += evenly(6, 100, 1000).map(packet => Packet { ..packet, sent: packet.sent + start })
  }

  link = Profile { delay: 25_000, rate: 2_000_000, stall_every: 3 * second, stall_length: 200_000 }
  records = trace_of(link, 1, packets.sorted_by(packet => packet.sent), stall_at: second)
  with_losses(records, sent => starts.any(start => 0 < sent - start * second <= second))
}

test "the wait in a stall that an outage hides isn't a full queue's" {
  records = with_outages_in_stalls([7, 16, 25])
  expect causes_in(records) == List.filled(75, Loss.outage)
  expect profile_of(records) == Profile {
    delay: 25_000,
    jitter: 0,
    rate: 2_000_000,
    outage_every: 12 * second,
    outage_length: second,
    loss_start: 0,
    reorder: 0,
    stall_every: 4 * second,
    stall_length: 200_000,
  }
}

test "the wait in a stall gives the queue no size if outages hide every stall" {
  records = with_outages_in_stalls(List.filled_by(12, at => 1 + 3 * at))
  expect profile_of(records).queue is none
}

test "an hour of stalls, outages and bursts gives no size to a queue that never overflowed" {
  link = Profile { ..cafe, queue: 4_000_000, stall_every: 3_100_000, stall_length: 200_000 }
  found = fit.diagnose(trace_of(link, 1, game(3600, 1, largest_download: 10, tick_rate: 30)))
  expect found.profile.queue is none and not found.causes.has(:queue)
}

// Each stall delays only a few of the ticks, so losses often hide one.
fn made_up_stalls(seed: Int) -> (Profile, List<Packet>) {
  var rng = random.stream(seed, 3)
  link = Profile {
    delay: 25_000,
    jitter: any_scale(edit rng, 1, 10_000),
    rate: any_scale(edit rng, 1_000_000, 20_000_000),
    stall_every: any_scale(edit rng, 2 * second, 5 * second),
    stall_length: any_scale(edit rng, 180_000, 400_000),
  }

  (link, game(300, seed, largest_download: 10, tick_rate: rng.between(20, 60)))
}

test "made-up links with stalls and losses are given no queue if they never overflow" {
  var given_size = List<Int>(), blamed = List<Int>()
  for seed in 0..100 {
    (lossless, packets) = made_up_stalls(seed)
    link = Profile {
      ..lossless,
      outage_every: 5 * second,
      outage_length: if seed % 3 == 0 { 0 } else { second },
      loss_start: if seed % 3 == 1 { 0 } else { 20_000 },
      loss_end: 300_000,
    }

    records = trace_of(link, seed, packets)
    found = fit.diagnose(records)
    if found.profile.queue is not none { given_size.push(seed) }

    // As in any trace, a loss that needed more room than every delivery is suspect.
    if 50 * found.causes.count(loss => loss == :queue) > count_lost(records) { blamed.push(seed) }
  }

  expect (given_size, blamed) == ([], [])
}

test "overflows that hide their own stall are still the queue's" {
  var missed = List<Int>()
  for seed in 0..100 {
    (link, packets) = made_up_stalls(seed)
    records = trace_of(Profile { ..link, queue: 400 + 10 * seed }, seed, packets)
    if causes_in(records).any(loss => loss != :queue) { missed.push(seed) }
  }

  expect missed == []
}

test "the wait in someone else's queue between two stalls isn't a hidden stall" {
  link = Profile {
    ..slow_line,
    jitter: 20,
    queue: 250_000,
    stall_every: 2_008_000,
    stall_length: 230_000,
  }

  seed = each(1..=5)
  var packets = evenly(12_000, 5000, 1200)
  for time in 20 * second..30 * second by 7000 {
    packets.push(Packet { sent: time + 1, size: their_size })
  }

  packets.sort_by(packet => packet.sent)
  records = trace_of(link, seed, packets).filter(record => record.size != their_size)
  expect is_near(profile_of(records).queue, 250_000, 5)
  expect causes_in(records).all(loss => loss == :queue)
}
