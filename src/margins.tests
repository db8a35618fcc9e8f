// Outages and bursts.
import ./profile { Profile }
import ./samples {
  at_50_hz, clean, evenly, game, is_near, records_of, seconds, spliced, trace_of, with_freezes,
  with_losses,
}
import ./stretch { Stretch }
import ./stretch_fit
import ./stretch_samples { expect_like_narrow, narrow }
import ./trace { count_lost, second }

test "however little of an outage a stretch has, it isn't random loss, and isn't measured" {
  records = with_losses(at_50_hz(10), sent => sent / second is 2 | 7)
  (early, late) = (each(0, 1, 4, 9, 50), each(0, 1, 4, 9, 50))
  chosen = Stretch { from: 3 * second - early * 20_000, until: 7 * second + late * 20_000 }
  found = stretch_fit.diagnose(records, chosen)
  expect found.profile == clean
  expect found.causes.count(loss => loss == :outage) == early + late
  expect found.count_left_out(chosen.of(records)) == early + late
}

test "a stretch's whole outages are measured over its own time, less those at its ends" {
  records = with_losses(at_50_hz(20), sent => sent / second is 2 | 7 | 12 | 15)
  (from, until, period) = each(
    (5_000_000, 10_000_001, 5_000_000),
    (2_960_000, 10_000_001, 7_020_000),
    (5_000_000, 12_040_001, 7_000_000),
  )
  expect stretch_fit.diagnose(records, Stretch { from, until }).profile
    == Profile { ..clean, outage_every: period, outage_length: second }
}

test "a burst that a stretch cuts counts only for its own packets" {
  var records = at_50_hz(4)
  for edit record in records[48..52] { record.arrived = none }
  for edit record in records[148..153] { record.arrived = none }

  // Of its 96 deliveries, one is followed by a loss. Of the 3 losses before its last, one isn't.
  chosen = Stretch { from: second, until: 3 * second }
  found = stretch_fit.diagnose(records, chosen)
  expect found.profile == Profile { ..clean, loss_start: 10_417, loss_end: 333_334 }
  expect found.causes.count(loss => loss == :random) == 4 and count_lost(chosen.of(records)) == 4
}

// Stalls.

test "however little of a stall a stretch has, it isn't jitter, and isn't measured" {
  records = with_freezes(at_50_hz(6), [(2_000_000, 400_000), (3_000_000, 400_000)])
  (early, late) = (each(0, 1, 4, 9, 20), each(0, 1, 2, 9, 20))
  chosen = Stretch { from: 2_400_000 - early * 20_000, until: 3_000_000 + late * 20_000 }
  found = stretch_fit.diagnose(records, chosen)
  expect found.profile == clean and found.stalls.count == 0
}

test "a stretch that's all in one stall shows no delay or jitter" {
  records = with_freezes(at_50_hz(6), [(2_000_000, 400_000)])
  expect stretch_fit.diagnose(records, Stretch { from: 2_100_000, until: 2_300_000 }).profile
    == Profile {}
}

test "a stretch's whole stalls are measured, though it begins and ends in others" {
  freezes = [(1_000_000, 500_000), (2_000_000, 200_000), (3_000_000, 500_000)]
  found = stretch_fit.diagnose(with_freezes(at_50_hz(6), freezes), Stretch {
    from: 1_200_000,
    until: 3_200_001,
  })

  expect found.profile == Profile { ..clean, stall_every: 2 * second, stall_length: 200_000 }
  expect found.stalls.count == 1 and found.stalls.longest == 200_000
}

test "stalls at the bottleneck that a stretch cuts are neither measured nor taken for anything else" {
  link = Profile { ..narrow, stall_every: 4_300_000, stall_length: 400_000 }
  records = trace_of(link, 1, game(30, 1), stall_at: 900_000)  // The first one meets a download.
  chosen = Stretch {
    from: 900_000 + each(0, 105_000, 390_000),
    until: 13_800_000 + each(20_000, 390_000),
  }

  found = stretch_fit.diagnose(records, chosen)
  expect_like_narrow(found)
  expect found.stalls.count == 2 and is_near(found.profile.stall_length, 400_000, 5)
}

// Overtaken packets.

test "a stretch's last packet is reordered if one after the stretch overtook it" {
  var records = at_50_hz(4)
  records[99].arrived = records[99].sent + 70_000
  found = stretch_fit.diagnose(records, Stretch { from: second, until: 2 * second })
  expect found.overtaken == 1
  expect found.profile == Profile { ..clean, reorder: 20_409, reorder_delay: 50_000 }
  expect stretch_fit.diagnose(records, Stretch { from: 2 * second }).profile == clean
}

test "a stretch's last packet isn't reordered if the delay just drops as it ends" {
  (usual, slow) = (Profile { delay: 20_000 }, Profile { delay: 90_000 })
  packets = evenly(201, 20_000, 200)
  records = records_of(packets, spliced(usual, slow, [seconds(1, 2)], 1, packets))
  expect stretch_fit.diagnose(records, Stretch { from: second, until: 2 * second }).profile
    == Profile { ..clean, delay: 90_000 }
}
