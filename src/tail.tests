import random
import ./profile { Profile }
import ./reported
import ./samples { RateChange, any_scale, game, with_rate_change }
import ./stretch { Stretch }
import ./stretch_fit
import ./stretch_samples { is_like, made_up_flood }
import ./trace { second }

test "a link that speeds up just as the stretch ends gets its slow rate and queue, worked by hand" {
  link = Profile { delay: 25_000, jitter: 0, rate: 8_000_000, queue: 9000 }
  var packets = reported.packets_in(reported.slow_seconds)
  packets[317].sent -= 10  // It then overflows by a tenth of a byte, which shows the queue's size.
  slow = RateChange { from: 2 * second, until: 10 * second, rate: 80_000 }
  found = stretch_fit.diagnose(with_rate_change(link, slow, 1, packets), Stretch {
    from: slow.from,
    until: slow.until,
  })

  expect found.profile == Profile { ..link, rate: 80_000, loss_start: 0, reorder: 0 }
}

test "two slow minutes get their rate and queue, even if the stretch ends a little later" {
  link = Profile { delay: 25_000, jitter: 0, rate: 10_000_000, queue: each(64_000, 256_000) }
  slow = RateChange { from: 240 * second, until: 360 * second, rate: 80_000 }
  records = with_rate_change(link, slow, 1, game(600, 1, largest_download: 0))
  found = stretch_fit.diagnose(records, Stretch {
    from: slow.from,
    until: slow.until + each(0, 2 * second),
  })

  expect is_like(found, Profile { ..link, rate: 80_000 }) and found.profile.loss_start == 0
}

test "however a made-up link speeds up afterward, a stretch gets that link, with only overflows" {
  set_time_limit(120s)
  var wrong = List<Int>()
  for seed in 0..60 {
    var rng = random.stream(seed, 3)
    (link, packets) = made_up_flood(edit rng, seed)
    rate = (link.rate else 0) * any_scale(edit rng, 12, 1000) / 10
    faster = RateChange { from: 15 * second, until: 99 * second, rate }
    chosen = Stretch {
      from: rng.below(10 * second),
      until: 15 * second - any_scale(edit rng, 1, second),
    }

    if not is_like(
      stretch_fit.diagnose(with_rate_change(link, faster, seed, packets), chosen),
      link,
    ) {
      wrong.push(seed)
    }
  }

  expect wrong == []
}
