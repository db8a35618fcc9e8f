import ./profile { Profile }
import ./samples { evenly, is_near, profile_of, trace_of }
import ./trace { second }

test "a packet is late by how far a later one beat it" (arrivals: List<u8?>) {
  records =
    arrivals.map(time => Record { sent: 0, size: 1, arrived: time.map(micros => Int(micros)) })
  for at, late in lateness(records) {
    var expected = 0
    for later in arrivals[at..] {
      if arrivals[at] is some(own) and later is some(other) {
        expected = max(expected, Int(own) - Int(other))
      }
    }

    expect late == expected
  }
}

test "reordering is recovered, and isn't taken for jitter" (seed: u8) {
  link = Profile { jitter: 1000, reorder: 150_000, reorder_delay: 20_000 }
  fitted = profile_of(trace_of(link, seed, evenly(5000, 5000, 100)))
  expect is_near(fitted.reorder, 150_000, 15) and is_near(fitted.reorder_delay, 20_000, 2)
  expect is_near(fitted.jitter, 1000, 10)
}

test "packets that are far apart say nothing about reordering" {
  link = Profile { reorder: 50_000, reorder_delay: 20_000 }
  sparse = profile_of(trace_of(link, 1, evenly(500, second, 100)))
  expect sparse.reorder is none and sparse.reorder_delay is none

  dense = profile_of(trace_of(Profile {}, 1, evenly(500, 5000, 100)))
  expect dense.reorder == 0 and dense.reorder_delay is none
}
