// Traffic from traces that were reported as badly fitted. Sizes are in tens of bytes.
import ./trace { Packet }

pub fn every_20_ms(sizes: [Int]) -> List<Packet> {
  List.filled_by(sizes.size, at => Packet { sent: at * 20_000, size: 10 * sizes[at] })
}

// It floods 80 kbit/s, and sends only large packets during each stall.
pub const beside_stalls: List<Int> = [
  32, 33, 21, 28, 35, 32, 29, 35, 31, 26, 24, 29, 24, 23, 28, 24, 29, 23, 22, 30, 35, 23, 31, 33,
  30, 26, 35, 34, 28, 21, 20, 22, 32, 20, 35, 30, 27, 30, 22, 26, 27, 27, 24, 34, 22, 22, 30, 35,
  23, 29, 29, 23, 30, 26, 29, 34, 22, 32, 30, 27, 29, 25, 26, 25, 21, 28, 35, 22, 22, 24, 24, 21,
  22, 32, 28, 27, 26, 33, 28, 34, 35, 31, 22, 30, 23, 35, 30, 26, 27, 20, 28, 23, 27, 31, 25, 30,
  33, 21, 150, 150, 150, 150, 150, 150, 150, 150, 150, 150, 150, 150, 150, 150, 150, 150, 150, 150,
  150, 150, 23, 24, 27, 21, 22, 20, 23, 26, 23, 32, 22, 31, 23, 21, 20, 26, 25, 23, 35, 26, 21, 20,
  33, 23, 28, 22, 27, 22, 29, 31, 33, 25, 21, 34, 21, 23, 32, 26, 28, 31, 35, 25, 26, 21, 25, 25,
  30, 28, 23, 34, 25, 20, 35, 33, 29, 31, 32, 28, 24, 20, 34, 22, 30, 21, 28, 24, 27, 35, 31, 29,
  31, 24, 29, 32, 33, 22, 20, 26, 30, 25, 27, 27, 34, 32, 33, 21, 32, 33, 21, 25, 34, 22, 28, 25,
  34, 35, 20, 21, 35, 30, 29, 34, 21, 33, 26, 22, 24, 20, 32, 33, 30, 20, 26, 20, 20, 23, 26, 23,
  26, 29, 28, 25, 23, 35, 32, 22, 20, 28, 34, 23, 28, 24, 31, 23, 24, 28, 20, 21, 21, 26, 28, 30,
  31, 21, 35, 34, 33, 31, 25, 26, 32, 29, 20, 24, 24, 28, 30, 30, 31, 22, 30, 21, 21, 28, 25, 24,
  29, 31, 32, 24, 29, 23, 35, 27, 21, 29, 25, 22, 29, 32, 150, 150, 150, 150, 150, 150, 150, 150,
  150, 150, 150, 150, 150, 150, 150, 150, 150, 150, 150, 150, 30, 29, 33, 23, 23, 35, 35, 30, 30,
  23, 35, 23, 35, 33, 21, 29, 30, 24, 25, 32, 22, 22, 22, 26, 27, 21, 32, 20, 23, 32, 29, 34, 35,
  26, 33, 22, 31, 27, 28, 25, 33, 26, 31, 23, 22, 20, 34, 26, 23, 35, 32, 28, 26, 21, 26, 24, 23,
  26, 34, 32, 31, 24, 23, 35, 24, 32, 33, 35, 30, 35, 35, 26, 27, 20, 30, 30, 30, 21, 24, 28, 24,
  32, 29, 34, 22, 22, 21, 22, 27, 24, 21, 29, 20, 34, 29, 25, 24, 34, 31, 32, 21, 22, 22, 33, 26,
  29, 33, 35, 32, 27, 20, 20, 25, 29, 28, 30, 22, 35, 28, 29, 33, 32, 32, 21, 25, 24, 27, 29, 30,
  21, 21, 35, 33, 24, 35, 22, 24, 31, 33, 21, 34, 32, 34, 21, 23, 35, 24, 20, 21, 24, 30, 23, 31,
  26, 32, 35, 23, 21, 34, 30, 23, 29, 24, 32, 29, 23, 26, 21, 32, 34, 31, 26, 34, 31, 22, 21, 21,
  35, 28, 20, 150, 150, 150, 150, 150, 150, 150, 150, 150, 150, 150, 150, 150, 150, 150, 150, 150,
  150, 150, 150, 26, 27, 22, 33, 29, 23, 24, 33, 33, 22, 23, 33, 22, 23, 33, 24, 20, 34, 33, 33, 20,
  35, 30, 28, 22, 31, 22, 23, 31, 20, 31, 31, 25, 20, 27, 31, 22, 24, 26, 20, 26, 23, 20, 29, 31,
  20, 27, 24, 25, 34, 23, 35, 31, 28, 24, 20, 26, 31, 30, 35, 29, 29, 30, 25, 22, 23, 29, 25, 32,
  24, 24, 27, 30, 27, 27, 25, 29, 31, 33, 21, 24, 20, 32,
]

// It floods 160 kbit/s.
pub const flood: List<Int> = [
  38, 66, 34, 46, 37, 61, 58, 60, 54, 43, 36, 61, 31, 54, 57, 68, 30, 58, 47, 44, 67, 36, 50, 31,
  31, 31, 64, 30, 54, 43, 57, 31, 63, 44, 58, 61, 65, 44, 52, 44, 44, 59, 48, 31, 56, 65, 36, 41,
  70, 48, 37, 51, 62, 57, 62, 42, 49, 48, 67, 61, 62, 55, 67, 32, 60, 45, 55, 56, 41, 53, 65, 53,
  35, 58, 62, 36, 40, 63, 55, 53, 61, 31, 60, 32, 49, 69, 67, 67, 55, 40, 40, 62, 44, 30, 42, 64,
  65, 44, 55, 62, 52, 66, 52, 59, 47, 65, 68, 30, 54, 62, 38, 63, 65, 43, 57, 33, 60, 53, 66, 65,
  42, 62, 56, 61, 52, 56, 52, 30, 64, 64, 69, 69, 51, 59, 68, 31, 44, 70, 41, 65, 67, 41, 35, 65,
  46, 32, 34, 35, 31, 58, 30, 47, 45, 47, 37, 69, 41, 52, 48, 34, 40, 40, 46, 63, 40, 47, 48, 59,
  50, 61, 60, 37, 31, 49, 54, 51, 56, 42, 46, 36, 46, 62, 43, 68, 57, 31, 44, 31, 55, 39, 32, 40,
  58, 62, 57, 64, 44, 70, 63, 58, 44, 63, 31, 55, 66, 50, 70, 57, 33, 49, 38, 43, 33, 49, 34, 34,
  49, 49, 40, 56, 66, 46, 38, 30, 65, 32, 67, 43, 66, 59, 40, 69, 62, 32, 54, 42, 52, 36, 43, 66,
  57, 67, 42, 61, 36, 54, 48, 62, 61, 31, 50, 69, 55, 48, 31, 40, 42, 50, 66, 38, 51, 57, 43, 47,
  36, 54, 65, 52, 64, 61, 64, 45, 34, 32, 35, 38, 40, 40, 64, 43, 47, 51, 68, 62, 46, 53, 51, 51,
  37, 48, 45, 68, 61, 38, 67, 65, 36, 50, 32, 56, 34, 54, 39, 38, 51, 37, 69, 67, 54, 34, 66, 65,
  44, 66, 35, 47, 53, 48, 66, 64, 37, 59, 47, 36, 32, 48, 30, 69, 30, 35, 56, 37, 32, 42, 45, 67,
  56, 40, 37, 58, 40, 45, 40, 36, 57, 54, 64, 48, 65, 46, 60, 50, 36, 43, 50, 32, 31, 30, 48, 68,
  50, 58, 55, 50, 55, 34, 34, 50, 68, 59, 37, 46, 43, 69, 64, 60, 52, 46, 41, 64, 43, 49, 42, 45,
  53, 35, 47, 35, 58, 35, 66, 51, 44, 54, 49, 32, 50, 41, 50, 67, 49, 45, 51, 36, 64, 69, 67, 68,
  35, 45, 44, 31, 45, 55, 34, 47, 65, 34, 34, 31, 70, 30, 48, 52, 61, 60, 39, 36, 62, 50, 34, 62,
  41, 41, 39, 39, 50, 49, 36, 62, 68, 48, 38, 43, 39, 64, 32, 50, 69, 65, 43, 41, 49, 57, 64, 40,
  33, 45, 46, 34, 58, 57, 65, 46, 64, 58, 64, 59, 30, 55, 51, 40, 46, 61, 31, 56, 66, 31, 33, 52,
  67, 38, 67, 38, 38, 46, 47, 55, 66, 55, 41, 69, 35, 44, 61, 30, 41, 63, 50, 62, 58, 70, 44, 45,
  50, 61, 60, 44, 56, 51, 65, 69, 47, 44, 33, 34, 62, 53, 40, 62, 43, 49, 49, 49, 65, 53, 40, 59,
  68, 35, 37, 68, 62, 66, 54, 41, 39, 46, 57, 43, 66, 33, 61, 55, 70, 52, 54, 62, 40, 64, 32, 63,
  35, 46, 70, 36, 47, 35, 38, 69, 35, 58, 45, 54, 57, 55, 40, 50, 58, 38, 69, 61, 43, 37, 57, 68,
  64, 56, 37, 48, 47, 45, 54, 65, 30, 42, 63, 58, 67, 31, 31, 70, 68, 45, 46, 43, 41, 48, 39, 64,
]

// It's a quarter too much for 80 kbit/s.
pub const slow_seconds: List<Int> = [
  17, 19, 13, 33, 22, 25, 14, 12, 12, 10, 22, 27, 39, 19, 35, 34, 11, 17, 26, 27, 21, 18, 34, 15,
  36, 13, 18, 16, 40, 39, 10, 36, 30, 35, 18, 35, 18, 16, 15, 19, 19, 30, 37, 33, 40, 37, 37, 38,
  21, 12, 37, 29, 20, 31, 22, 26, 17, 15, 17, 25, 18, 12, 40, 39, 36, 37, 40, 27, 36, 19, 10, 39,
  19, 28, 32, 38, 19, 37, 34, 26, 16, 23, 23, 29, 19, 23, 24, 15, 17, 19, 18, 36, 35, 11, 12, 11,
  24, 30, 18, 26, 27, 30, 25, 32, 20, 14, 31, 16, 12, 23, 39, 16, 30, 30, 24, 18, 15, 21, 23, 33,
  28, 20, 30, 27, 16, 38, 20, 13, 36, 11, 32, 17, 18, 34, 28, 29, 37, 17, 13, 20, 39, 15, 19, 24,
  10, 11, 21, 32, 12, 38, 40, 40, 19, 33, 31, 40, 20, 10, 20, 19, 20, 40, 14, 34, 30, 23, 37, 40,
  37, 29, 31, 36, 12, 19, 29, 16, 38, 24, 19, 14, 18, 22, 29, 40, 15, 20, 28, 10, 21, 11, 24, 15,
  21, 35, 35, 21, 19, 28, 13, 24, 16, 23, 39, 16, 13, 11, 11, 11, 33, 15, 29, 31, 14, 29, 11, 27,
  25, 28, 17, 20, 11, 13, 36, 26, 19, 34, 23, 30, 16, 25, 16, 17, 24, 23, 25, 11, 17, 23, 24, 17,
  30, 38, 23, 36, 16, 25, 16, 11, 11, 18, 18, 17, 26, 16, 34, 17, 23, 37, 18, 14, 20, 11, 38, 39,
  20, 28, 13, 28, 22, 40, 38, 30, 30, 37, 35, 32, 33, 11, 25, 22, 12, 23, 16, 39, 37, 28, 38, 40,
  39, 15, 20, 19, 31, 25, 35, 38, 30, 20, 36, 23, 26, 16, 30, 32, 31, 35, 18, 20, 39, 22, 40, 25,
  12, 37, 18, 40, 30, 20, 16, 11, 22, 38, 29, 14, 34, 40, 18, 31, 37, 11, 37, 15, 32, 30, 24, 28,
  25, 33, 22, 39, 22, 16, 35, 10, 16, 39, 15, 10, 29, 38, 18, 13, 22, 35, 34, 35, 22, 38, 17, 27,
  11, 38, 40, 16, 15, 31, 29, 20, 36, 38, 27, 34, 35, 25, 39, 26, 24, 10, 12, 11, 32, 29, 13, 25,
  27, 37, 18, 29, 34, 14, 11, 21, 12, 34, 38, 26, 38, 10, 19, 36, 21, 36, 12, 12, 40, 27, 24, 22,
  16, 35, 19, 22, 17, 34, 25, 37, 40, 22, 13, 12, 13, 39, 29, 35, 38, 21, 26, 23, 23, 37, 32, 34,
  24, 12, 30, 38, 40, 16, 30, 19, 39, 36, 25, 23, 13, 35, 27, 15, 21, 37, 15, 15, 32, 14, 20, 25,
  37, 20, 18, 27, 38, 10, 32, 15, 10, 30, 19, 13, 27, 13, 25, 35, 32, 29, 25, 26, 12, 26, 17, 23,
  37, 19, 21, 17, 34, 15, 37, 30, 10, 31, 11, 29, 39, 20, 27, 39, 39, 24, 35, 39, 28, 19, 39, 37,
  26, 35, 24, 29, 29, 24, 22, 14, 18, 34, 29, 21, 31, 20, 14, 23, 12, 29, 14, 31, 35, 29, 15, 19,
  38, 40, 21, 16, 28, 35, 21, 31, 29, 38, 12, 12, 22, 30, 39, 38, 15, 20, 30, 21, 20, 15, 19, 38,
  10, 29, 10, 26, 40, 34, 36, 12, 35, 21, 35, 36, 40, 13, 15, 15, 28, 25, 31, 28, 40, 12, 34, 39,
  40, 13, 15, 30, 25, 31, 38, 33, 17, 29, 35, 36, 31, 19, 37, 39, 32, 22, 38, 29, 17, 38, 25, 32,
]
