// The traffic of traces that were reported as badly fitted. Each file in reported/ says what's in
// it.
import ./trace { Packet }

pub const beside_stalls: [u8] = embed "reported/beside_stalls.sizes"
pub const flood: [u8] = embed "reported/flood.sizes"
pub const slow_seconds: [u8] = embed "reported/slow_seconds.sizes"

pub fn packets_in(file: [u8]) -> List<Packet> {
  var packets = List<Packet>()
  for line in file.split('\n') {
    for word in line.cut('#').0.words() {
      size = word.to_int() else panic("the file has only sizes")
      packets.push(Packet { sent: packets.size * 20_000, size })
    }
  }

  packets
}
