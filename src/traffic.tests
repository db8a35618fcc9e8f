fn packets_of(pattern: Pattern, seed: Int) -> List<Packet> {
  var packets = List<Packet>()
  generate(pattern, seed, packet => packets.push(packet))
  packets
}

test "ticks are evenly spaced" {
  packets = packets_of(Pattern { seconds: 2, tick_rate: 3, largest_download: 0 }, 1)
  expect packets.map(packet => packet.sent)
    == [0, 333_333, 666_666, 1_000_000, 1_333_333, 1_666_666]
}

test "downloads are merged with the ticks in sending order" (seed: Int) {
  packets = packets_of(Pattern { seconds: 5, tick_rate: 60, largest_download: 500 }, seed)
  expect packets.map(packet => packet.sent).is_sorted()
  expect packets.count(packet => packet.size < 1200) == 300
  expect packets.count(packet => packet.size == 1200) <= 1000
}
