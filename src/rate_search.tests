// At a rate near this traffic's average, the gap has a false minimum.
import ./fit { diagnose }
import ./profile { Profile }
import ./samples { game, is_near, of_all_sizes, profile_of, trace_of }
import ./trace { second }

test "a false minimum at a low rate is passed over" {
  link = Profile { delay: 25_000, jitter: 3000, rate: 2_000_000 }
  expect is_near(profile_of(trace_of(link, 239, game(30, 239))).rate, 2_000_000, 1)
}

// Small packets slip into a full queue more often than large ones, which gives the gap a false
// slope.
test "a small queue that's flooded with packets of all sizes shows its rate" {
  seed = each(1..=30)
  packets = of_all_sizes(6000, 1000, seed)
  link = Profile {
    jitter: 5000,
    rate: 350_000,
    queue: 4880,
    outage_every: 3 * second,
    outage_length: second,
  }

  expect is_near(profile_of(trace_of(link, seed, packets)).rate, 350_000, 1)
}

// The coarse passes of the search for a rate step over this one.
test "the overflows of a tiny queue that's flooded throughout aren't random loss" {
  seed = each(1..=10)
  link = Profile { jitter: 5000, rate: 400_000, queue: 2300 }
  found = diagnose(trace_of(link, seed, of_all_sizes(2000, 500, seed)))
  expect not found.causes.has(:random)
  expect is_near(found.profile.rate, 400_000, 1) and is_near(found.profile.queue, 2300, 5)
}

// With these seeds, a replay at about the rate of the deliveries stands out from its own noise.
test "heavy random loss isn't taken for a flood" {
  link = Profile { jitter: 7500, loss_start: 400_000, loss_end: 400_000 }
  seed = each(1476, 1934, 3092)
  expect profile_of(trace_of(link, seed, of_all_sizes(300, 5000, seed))).rate is none
}
