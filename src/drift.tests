import random
import ./fit { diagnose }
import ./profile { Field, Profile }
import ./samples {
  any_scale, evenly, game, hour, is_near, made_up_link, profile_of, quiet_link, trace_of,
  with_drift, with_extra_delay, with_pause,
}
import ./trace { Packet, second }

fn ticks(length: Int) -> List<Packet> { game(length, 1, largest_download: 0) }

test "clock drift isn't saved as jitter" {
  fitted = profile_of(with_drift(trace_of(quiet_link, 1, ticks(600)), each(50, -50)))
  expect is_near(fitted.delay, 20_000, 10) and is_near(fitted.jitter, 1000, 10)
}

test "drift with no noise is removed exactly" {
  records = trace_of(Profile { delay: 20_000 }, 1, evenly(121, 500_000, 200))
  expect profile_of(with_drift(records, each(50, -400, 500, -500)))
    == Profile { delay: 20_000, jitter: 0, loss_start: 0 }
}

test "drift makes little difference to the fit of a made-up link" {
  var differing = List<Int>()
  for seed in 0..200 {
    var rng = random.stream(seed, 1)
    link = Profile { ..made_up_link(seed).0, rate: any_scale(edit rng, 500_000, 50_000_000) }
    records = trace_of(link, seed, if rng.chance(0.5) { game(30, seed) } else { ticks(30) })
    ppm = any_scale(edit rng, 5, 500) * if rng.chance(0.5) { 1 } else { -1 }
    (steady, drifting) = (profile_of(records), profile_of(with_drift(records, ppm)))

    // A drift that adds up to a small part of the jitter may be lost in it.
    noise = (steady.jitter else 0) / 4 + 2
    is_alike = [Field.delay_us, :jitter_us, :rate_bits_per_s, :queue_bytes].all(field => {
      expected = steady.get(field) else return drifting.get(field) is none
      slack = if field is :delay_us | :jitter_us { noise } else { expected / 10 }
      drifting.get(field) is some(found) and (found - expected).abs() <= slack
    })

    if not is_alike { differing.push(seed) }
  }

  expect differing == []
}

test "the base delay is the one at the trace's start, whatever is lost or paused after it" {
  records = trace_of(quiet_link, 1, ticks(60)).map(record => Record {
    sent: record.sent + hour,
    size: record.size,
    arrived: if record.sent < 20 * second { none } else { record.arrived.map(time => time + hour) },
  })

  // The clocks were 360 ms apart by then.
  fitted = profile_of(with_drift(with_pause(records, 2400, each(0, 24 * hour)), 100))
  expect ((fitted.delay else 0) - 380_000).abs() < 20 and is_near(fitted.jitter, 1000, 5)
}

test "drift is found across a time of congestion" {
  calm = trace_of(quiet_link, 1, ticks(120))
  records = with_extra_delay(calm, sent => max(20 * second - (sent - 60 * second).abs(), 0) / 200)
  expect (diagnose(with_drift(records, -100)).drift.slope + 0.0001).abs() < 0.000001
}

// Delays that aren't one steady slope of up to 500 ppm. Each changes by 6 ms or more in a minute.
type Unsteady = early_step | late_step | early_ramp | late_ramp | hill | steep_rise | steep_fall

fn Unsteady.delay_at(self, time: Int) -> Int {
  match self {
    :early_step => if time < 5 * second { 0 } else { 6000 }
    :late_step => if time < 35 * second { 6000 } else { 0 }
    :early_ramp => min(time, 45 * second) / 5000
    :late_ramp => max(time - 15 * second, 0) / 5000
    :hill => min(time, 60 * second - time) / 5000
    :steep_rise => time / 1900
    :steep_fall => (60 * second - time) / 1900
  }
}

fn expect_nothing_removed(records: [Record]) {
  delays = records.filter_map(record => record.delay()).sorted()
  fitted = profile_of(records)
  expect fitted.delay == delays[0]
  expect fitted.jitter == (delays[(delays.size * 9).ceil_div(10) - 1] - delays[0]) * 10 / 9
}

test "only a steady slope of up to 500 ppm is taken for drift" {
  shape = each(Unsteady.all)
  records = trace_of(quiet_link, each(1..=3), ticks(60))
  expect_nothing_removed(with_extra_delay(records, sent => shape.delay_at(sent)))
}

test "noise isn't taken for drift" {
  packets = evenly(each(3, 6, 10, 30, 300), second, 200)
  expect_nothing_removed(trace_of(quiet_link, each(0..100), packets))
}
