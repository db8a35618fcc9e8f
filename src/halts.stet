// A *halt* is a time in which a trace's arrivals stopped, and then caught up. halt_search.stet
// finds them, and stalls.stet measures those that count as stalls.
import ./trace { Micros }

pub data Halt {
  first: Size,  // The first and the last of the records that it delayed.
  last: Size,
  length: Micros,  // The most that it delayed any packet.
  start: Int,      // When the bottleneck stopped and went on, if it did, by the sender's clock.
  end: Int,
  is_at_bottleneck: Bool,  // Whether the packets caught up at its rate, and not all at once.
  is_measured: Bool,
}

// Says how long the bottleneck had been stalled for, at times that never go back.
pub type Stopwatch { ahead: [Halt], past: Int = 0, resumed: Int = 0 }

pub fn Stopwatch.new(halts: [Halt]) -> Stopwatch { Stopwatch { ahead: halts } }

pub fn Stopwatch.at(edit self, time: Int) -> Int {
  while @ahead.first() is some(halt) {
    if halt.is_at_bottleneck {
      start = max(halt.start, @resumed)
      if time < halt.end { return @past + max(time - start, 0) }
      (@past, @resumed) = (@past + max(halt.end - start, 0), max(halt.end, start))
    }

    @ahead = @ahead[1..]
  }

  @past
}

// A stall's first packet is always frozen, since its arrival went to measure the stall.
pub fn frozen_by(found: [Halt], packets: Size, uses_delayed: Bool) -> List<Bool> {
  var is_frozen = List.filled(packets, false)
  for halt in found {
    last = if uses_delayed and halt.is_at_bottleneck { halt.first } else { halt.last }
    is_frozen[halt.first..=last].fill(true)
  }

  is_frozen
}
