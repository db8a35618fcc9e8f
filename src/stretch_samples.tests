// Links and checks that the tests of stretches share.
import random
import ./fit { Diagnosis }
import ./profile { Profile }
import ./samples { any_scale, evenly, is_near, of_all_sizes, quiet_link }
import ./trace { Packet, second }

pub const narrow = Profile { ..quiet_link, rate: 2_000_000, queue: 30_000 }

pub fn expect_like_narrow(found: Diagnosis) {
  Profile { delay, jitter, rate, queue, loss_start, .. } = found.profile
  expect is_near(delay, 20_000, 2) and is_near(jitter, 1000, 25)
  expect is_near(rate, 2_000_000, 1) and is_near(queue, 30_000, 5)
  expect found.causes.has(:queue) and not found.causes.has(:random) and (loss_start else 0) == 0
}

// A link with a queue of 20 packets or more, and 40 s of traffic that's too much for twice its
// rate.
pub fn made_up_flood(edit rng: random.Rng, seed: Int) -> (Profile, List<Packet>) {
  rate = any_scale(edit rng, 300_000, 1_500_000)
  link = Profile {
    delay: any_scale(edit rng, 10_000, 100_000),
    jitter: any_scale(edit rng, 1, 3000) - 1,
    rate,
    queue: any_scale(edit rng, 24_000, 100_000),
  }

  sent_rate = rate * rng.between(22, 40) / 10
  gap = (if seed % 2 == 0 { 1200 } else { 730 }) * 8 * second / sent_rate
  count = 40 * second / gap
  (link, if seed % 2 == 0 { evenly(count, gap, 1200) } else { of_all_sizes(count, gap, seed) })
}

// Whether it has about this link's timing and queue, known or not, and only overflows.
pub fn is_like(found: Diagnosis, link: Profile) -> Bool {
  Profile { delay, jitter, rate, queue, .. } = found.profile
  noise = 2 * (link.jitter else 0) + 50
  has_delay = if link.delay is some(truth) {
    delay is some(fitted) and (fitted - truth).abs() <= noise
  } else {
    delay is none
  }

  has_queue = if link.queue is some(truth) { is_near(queue, truth, 6) } else { queue is none }
  has_delay
    and has_queue
    and jitter is some(spread)
    and spread <= noise
    and is_near(rate, link.rate else 0, 1)
    and found.causes.all(loss => loss is none | some(:queue))
}
