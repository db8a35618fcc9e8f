import ./fit { diagnose }
import ./profile { Profile }
import ./samples {
  evenly, game, hour, is_near, made_up_link, of_all_sizes, profile_of, scattered, shallow_queue,
  trace_of, with_pause,
}
import ./trace { Packet }

test "a pause after an outage isn't part of it, worked by hand" {
  // After 10 s the link is down for 2 s, and the player gives up. Later they play for 10 s more.
  records = List.filled_by(1100, at => Record {
    sent: at * 20_000,
    size: 100,
    arrived: if 500 <= at < 600 { none } else { at * 20_000 + 5000 },
  })

  // Another such outage could have been missed in any gap of 2 s, so the pause counts as that long.
  fitted = profile_of(with_pause(records, 600, hour))
  expect is_near(fitted.outage_length, 3 * second, 2)
    and is_near(fitted.outage_every, 24 * second, 1)
}

test "a pause between two sessions doesn't make outages rarer" {
  link = Profile { outage_every: 10 * second, outage_length: second }
  fitted = profile_of(with_pause(trace_of(link, 1, evenly(10_000, 20_000, 100)), 5000, 24 * hour))
  expect is_near(fitted.outage_every, 10 * second, 5) and is_near(fitted.outage_length, second, 15)
}

fn on_two_days(packets: [Packet]) -> List<Packet> {
  packets + packets.map(packet => Packet { ..packet, sent: packet.sent + 24 * hour })
}

test "a pause doesn't turn a shallow or flooded queue's overflows into random loss" {
  seed = each(1..=30)
  flooded = Profile { jitter: 5000, rate: 400_000, queue: 2300 }
  records = each(
    scattered(shallow_queue, seed, on_two_days(game(15, seed))),
    trace_of(flooded, seed, on_two_days(of_all_sizes(each(1000, 3000), 500, seed))),
  )
  found = diagnose(records)
  expect found.causes.has(:queue) and not found.causes.has(:random)
}

// A trace shows nothing of the link while nothing is sent. Every queue here drains in a minute.
test "how long a pause lasts makes no difference to the fit" {
  seed = each(0..100)
  (link, packets) = made_up_link(seed)
  records = trace_of(link, seed, packets)
  first = each(records.size / 2, (records.find_last_where(record => record.arrived is none) else 0))
  expect diagnose(with_pause(records, first, 60 * second))
    == diagnose(with_pause(records, first, 10_000 * hour))
}
