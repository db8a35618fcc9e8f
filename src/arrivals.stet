// A trace's records, with what's known about each arrival before its delay is explained.
import ./trace { Micros, Record }

// What's known of the queue at the two ends of a stretch's context. A whole trace has neither.
pub data Edges {
  // A guess at the standing queue that the first packet meets. It keeps a replay from running dry.
  first_wait: Micros = 0,
  // The packets from here on were still queued when the link sped up. They took their room at the
  // rate of the others, but their arrivals show nothing of it.
  tail_start: Size? = none,
}

// A *frozen* packet took its room in the queue, but was then delayed by a stall, so its arrival
// shows nothing.
pub data Arrivals {
  records: [Record],
  lateness: [Micros],   // From reordering.lateness.
  frozen: [Bool] = [],  // Whether each packet is. It may be empty if none is.
  edges: Edges = Edges {},
} where lateness.size == records.size and (frozen.is_empty() or frozen.size == records.size)

pub fn Arrivals.is_frozen(self, at: Size) -> Bool { @frozen.get(at) == true }

// Whether this packet arrived, and neither a hold nor a stall is known to have delayed it.
pub fn Arrivals.is_undisturbed(self, at: Size) -> Bool {
  @records[at].arrived is not none and @lateness[at] == 0 and not @is_frozen(at)
}

// The part has no edges.
pub fn Arrivals.part(self, first: Size, end: Size) -> Arrivals {
  Arrivals {
    records: @records[first..end],
    lateness: @lateness[first..end],
    frozen: if @frozen.is_empty() { @frozen } else { @frozen[first..end] },
  }
}

// Many programs log whole milliseconds. Returns 0 if no two arrival times differ.
pub fn Arrivals.clock_tick(self) -> Int {
  var tick = 0, previous: Micros? = none
  for at, record in @records {
    arrived = record.arrived else continue

    // A stall that was cut out just before a packet needn't have been whole ticks.
    if not @is_frozen(at) { tick = tick.gcd((arrived - (previous else arrived)).abs()) }
    previous = arrived
    if tick == 1 { break }
  }

  tick
}
