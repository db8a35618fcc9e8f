import ./samples { game }

test "ticks are evenly spaced" {
  packets = game(2, 1, largest_download: 0, tick_rate: 3)
  expect packets.map(packet => packet.sent)
    == [0, 333_333, 666_666, 1_000_000, 1_333_333, 1_666_666]
}

test "downloads are merged with the ticks in sending order" (seed: Int) {
  packets = game(5, seed, largest_download: 500)
  expect packets.map(packet => packet.sent).is_sorted()
  expect packets.count(packet => packet.size < 1200) == 300
  expect packets.count(packet => packet.size == 1200) <= 1000
}
