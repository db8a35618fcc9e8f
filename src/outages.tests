import random
import ./fit
import ./link { Loss }
import ./profile { Profile }
import ./samples { any_scale, cafe, evenly, game, is_near, profile_of, quiet_link, trace_of }
import ./trace { Packet, second }

// Reads . as a delivery, x as a loss, and q as a loss at a full queue.
fn outages_in(picture: Str, gap: Int = 100_000) -> Outages {
  records = List.filled_by(picture.size, at => Record {
    sent: at * gap,
    size: 100,
    arrived: if picture[at] == '.' { at * gap } else { none },
  })

  find(records, picture.bytes.map(c => c == 'q'))
}

test "the period and the length are averages, worked by hand" {
  found = outages_in("...xxxxxxxxxx....xxxxxxxxxxxx..")
  expect found.period == 1_500_000 and found.length == 1_100_000
  expect found.is_down.count(is_down => is_down) == 22
}

test "a run that's brief, has few packets or met a full queue isn't an outage" {
  found = each(
    outages_in(".xxxxxxxxxxxxxxxxxxxx.", gap: 1000),
    outages_in(".xxxx.", gap: 60_000_000),
    outages_in(".qqqqqqqqqqqqqqqqqqqq."),
  )
  expect not found.is_down.has(true) and found.period is none and found.length is none
}

test "a long run among many bursts is one more burst" {
  expect not outages_in(".xxxx.xxx.xxxxxx.x.xxxxxxxxxx.").is_down.has(true)
}

test "an outage at either end of the trace has no known length" {
  found = outages_in("xxxxxxxxxx....xxxxxxxxxx")
  expect found.is_down.count(is_down => is_down) == 20
  expect found.period is none and found.length is none
}

test "an outage at either end isn't measured, even if the end packet met a full queue" {
  found = outages_in(each("qxxxxxxxxxx....", "....xxxxxxxxxxq", "qxxxxxxxxxxq"))
  expect found.is_down.count(is_down => is_down) == 10
  expect found.period is none and found.length is none
}

// A trace this long could have one burst of 30 packets, but not 200 of them.
test "short outages aren't absorbed by the bursts of a long trace" {
  bursts = ".x.x.x.x.x.xx.xx.xx.xxx.xxx.xxxx.xxxxxx.xxxxxxxxx"
  found = outages_in((bursts.repeat(10) + "." + "x".repeat(30)).repeat(200) + ".", gap: 20_000)
  expect found.length == 600_000 and found.is_down.count(is_down => is_down) == 6000
}

test "gaps that are too short to hide an outage count in full" {
  found = outages_in("...xxxxxxxxxx....xxxxxxxxxxxx..", gap: 60_000_000)
  expect found.period == 900_000_000 and found.length == 660_000_000
}

// Fits 100 s at 20 Hz. Each run of losses is its first packet and its length.
fn fit_at_20_hz(runs: [(Int, Int)]) -> Profile {
  var records = trace_of(Profile { delay: 20_000 }, 1, evenly(2001, 50_000, 100))
  for (first, length) in runs {
    for edit record in records[first..first + length] { record.arrived = none }
  }

  fit.diagnose(records).profile
}

test "long runs are outages if there are far too many for the shorter bursts to explain" {
  lengths = [
    6, 3, 2, 20, 2, 5, 1, 20, 1, 10, 1, 20, 4, 2, 8, 20, 3, 2, 1, 20, 3, 4, 1, 20, 2, 4, 2, 20, 3,
    1, 1, 20, 1, 5, 6, 20, 7, 3, 1, 20,
  ]
  runs = List.filled_by(40, at => (at / 4 * 200 + [25, 65, 105, 150][at % 4], lengths[at]))
  expect fit_at_20_hz(runs) == Profile {
    delay: 20_000,
    jitter: 0,
    outage_every: 10 * second,
    outage_length: second,
    loss_start: 17_700,
    loss_end: 315_790,
  }
}

test "long runs aren't outages if the bursts thin out steadily to that length" {
  lengths = [
    6, 1, 3, 1, 18, 11, 1, 2, 4, 9, 13, 5, 22, 6, 8, 6, 2, 12, 5, 15, 29, 3, 8, 5, 3, 3, 1, 4, 1, 2,
    7, 7, 10, 9, 11, 2, 4, 1, 16, 2,
  ]
  expect fit_at_20_hz(List.filled_by(40, at => (10 + 50 * at, lengths[at])))
    == Profile { delay: 20_000, jitter: 0, loss_start: 23_229, loss_end: 143_885 }
}

test "a game that sends few packets in each outage still shows them" {
  (tick_rate, length) = each((30, second), (20, second), (60, second / 2))
  packets = game(600, 1, largest_download: 0, tick_rate: tick_rate)
  fitted = fit.diagnose(trace_of(Profile { ..cafe, outage_length: length }, 1, packets)).profile
  expect is_near(fitted.outage_every, 30 * second, 20) and is_near(fitted.outage_length, length, 20)
  expect is_near(fitted.loss_end, 300_000, 20)
}

fn outages_of(link: Profile, seed: Int, packets: [Packet]) -> Outages {
  find(trace_of(link, seed, packets), List.filled(packets.size, false))
}

// Each trace has 20 outages, and from 20 to 100 bursts.
test "made-up links' outages are found if they lose 7 times as many packets as a burst" {
  var missed = List<Int>()
  for seed in 0..200 {
    var rng = random.stream(seed, 3)
    (length, loss_end) = (any_scale(edit rng, 500_000, 2 * second), rng.between(200_000, 500_000))
    in_outage = rng.between(7_000_000, 12_000_000) / loss_end
    link = Profile {
      outage_every: 30 * length,
      outage_length: length,
      loss_start: rng.between(20, 100) * 1_000_000 / (600 * in_outage),
      loss_end,
    }

    found = outages_of(link, seed, evenly(600 * in_outage, length / in_outage, 100))
    if not is_near(found.period, 30 * length, 35) or not is_near(found.length, length, 25) {
      missed.push(seed)
    }
  }

  // The shortest outages are no longer than the longest bursts, so luck hides a few.
  expect missed.size <= 4
}

test "made-up links that have only bursts are seldom given outages" {
  var given = 0
  for seed in 0..1000 {
    var rng = random.stream(seed, 3)
    link = Profile {
      loss_start: any_scale(edit rng, 10_000, 50_000),
      loss_end: any_scale(edit rng, 50_000, 700_000),
    }

    if outages_of(link, seed, evenly(4000, 50_000, 100)).is_down.has(true) { given += 1 }
  }

  expect given <= 20
}

test "outages are recovered, and aren't counted as random loss" {
  link = Profile {
    outage_every: 10 * second,
    outage_length: second,
    loss_start: 20_000,
    loss_end: 400_000,
  }

  fitted = profile_of(trace_of(link, 1, evenly(30_000, 10_000, 100)))
  expect is_near(fitted.outage_every, 10 * second, 10) and is_near(fitted.outage_length, second, 15)
  expect is_near(fitted.loss_start, 20_000, 15) and is_near(fitted.loss_end, 400_000, 15)
}

test "a trace that ends in its only outage, with a large packet, gives no length for it" {
  link = Profile { ..quiet_link, rate: 2_000_000 }
  records = trace_of(link, 1, evenly(30, 0, 200) + evenly(200, 20_000, 200)[1..])
  lost = evenly(100, 20_000, 200) + [Packet { sent: 2 * second, size: 9000 }]
  found = fit.diagnose(
    records + lost.map(packet => Record {
      sent: packet.sent + 4 * second,
      size: packet.size,
      arrived: none,
    })
  )
  expect found.causes.last() == some(some(Loss.queue))
    and found.causes.count(loss => loss == :outage) == 100
  expect found.profile.outage_every is none and found.profile.outage_length is none
}

test "bursts on sparse traffic aren't taken for outages" {
  fitted = profile_of(
    trace_of(
      Profile { loss_start: 20_000, loss_end: 250_000 },
      each(1..=5),
      evenly(5000, 100_000, 100),
    )
  )
  expect fitted.outage_every is none and fitted.outage_length is none
}
