import random
import ./profile { Profile }
import ./samples {
  any_scale, bare_bottleneck, game, is_near, made_up_link, profile_of, quiet_link, trace_of,
}

test "holds that nothing overtook aren't counted again as jitter" {
  link = Profile { ..quiet_link, reorder: 150_000, reorder_delay: 10_000 }
  fitted = profile_of(trace_of(link, 1, game(600, 1)))
  expect is_near(fitted.reorder_delay, 10_000, 2) and is_near(fitted.jitter, 1000, 10)
}

// Each link is also fitted without its holds, with the same luck otherwise.
test "made-up links' holds don't change their jitter" {
  var differing = List<Int>(), reordered = 0
  for seed in 0..200 {
    var rng = random.stream(seed, 1)
    (line, packets) = made_up_link(seed)
    link = Profile {
      ..line,
      reorder: any_scale(edit rng, 50_000, 400_000),
      reorder_delay: any_scale(edit rng, 2000, 30_000),
    }

    held = profile_of(trace_of(link, seed, packets))
    if held.reorder_delay is none { continue }
    reordered += 1
    expected = profile_of(trace_of(Profile { ..link, reorder: 0 }, seed, packets)).jitter else 0
    if ((held.jitter else 0) - expected).abs() > expected / 2 + 2 { differing.push(seed) }
  }

  // On 26 and 147, the hold itself is measured at under half its length. On the others the holds
  // hide a fast link's rate, so its time at the bottleneck is taken for jitter.
  expect differing == [26, 53, 73, 121, 147] and reordered >= 170
}

test "holds don't change the jitter if the rate is read from the gaps" {
  link = Profile {
    ..bare_bottleneck,
    jitter: 200,
    rate: 600_000,
    reorder: 200_000,
    reorder_delay: 3000,
  }

  seed = each(1..=5)
  var records = trace_of(link, seed, game(60, seed)), rng = random.new(seed)
  for edit record in records {
    if rng.chance(0.05) { record.arrived = none }
  }

  expect is_near(profile_of(records).jitter, 200, 20)
}
