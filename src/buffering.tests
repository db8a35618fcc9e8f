import ./link { Loss }
import ./profile { Profile }
import ./samples {
  at_50_hz, causes_in, game, of_all_sizes, scanning, slow_line, stalls_in, trace_of, with_freezes,
  with_losses,
}
import ./trace { second }

test "a freeze that fills a buffer loses packets to a queue, even if no rate shows" {
  // The buffer holds 10 packets, or too few for the freeze to be counted as a stall.
  (room, count) = each((10, 1), (2, 0), (1, 0))
  stalled = with_freezes(at_50_hz(10), [(second, second)])
  records = with_losses(stalled, sent => second + room * 20_000 <= sent < 2 * second)
  expect causes_in(records) == List.filled(50 - room, Loss.queue)
  expect stalls_in(records).count == count
}

test "a freeze loses packets to a queue if the trace ends in it, or it's behind a deeper queue" {
  var records = with_freezes(trace_of(slow_line, 1, game(each(30, 60), 1)), [(29_500_000, second)])
  records = with_losses(records, sent => 29_700_000 <= sent < 30_490_000)
  expect causes_in(records).all(loss => loss == :queue)
}

test "a stall loses packets to a queue even if the trace shows only its last moments" {
  link = Profile { ..scanning, queue: 6000, stall_every: 2 * second }
  records =
    trace_of(link, 1, of_all_sizes(5000, 4000, 1), stall_at: each(1_730_000, 1_760_000, 1_790_000))
  expect causes_in(records).all(loss => loss == :queue)
}

test "an outage or a burst that a stall had room for isn't the queue's" {
  stalled = with_freezes(at_50_hz(10), [(second, 500_000), (5 * second, 500_000)])
  records =
    with_losses(stalled, sent => 1_200_000 <= sent < 1_240_000 or 5_200_000 <= sent < 6 * second)
  expect causes_in(records) == List.filled(2, Loss.random) + List.filled(40, Loss.outage)
}
