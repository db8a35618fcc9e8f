// Makes up test packets that look like a game's: a small update on every tick, and now and then a
// large download. The downloads are what load a link enough to show its rate and its queue.
import random
import ./trace { Packet, max_time, second }

const download_packet_size = 1200
const download_packet_gap = 100  // In microseconds, so the sender's own rate is 96 Mbit/s.
const seconds_between_downloads = 2

pub type Seconds = Int where 1 <= it <= max_time / second - 1
pub type TickRate = Int where 1 <= it <= second

pub type DownloadSize = Int
  where 0 <= it <= seconds_between_downloads * second / download_packet_gap

pub data Pattern {
  seconds: Seconds,
  tick_rate: TickRate,
  largest_download: DownloadSize,  // In packets.
}

// Calls `emit` with each packet, in sending order.
pub fn generate<E>(pattern: Pattern, seed: Int, emit: fn(Packet) fails E) {
  var rng = random.new(seed)
  var download_at = 0, download_left = 0
  for whole_seconds in 0..pattern.seconds {
    start = whole_seconds * second
    if whole_seconds % seconds_between_downloads == 1 {
      (download_at, download_left) = (start, rng.between(0, pattern.largest_download))
    }

    for tick in 0..pattern.tick_rate {
      emit(Packet { sent: start + tick * second / pattern.tick_rate, size: rng.between(60, 400) })

      next_tick = start + (tick + 1) * second / pattern.tick_rate
      while download_left > 0 and download_at < next_tick {
        emit(Packet { sent: download_at, size: download_packet_size })
        download_at += download_packet_gap
        download_left -= 1
      }
    }
  }
}
