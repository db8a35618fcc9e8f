// Finds the packets that met a full queue in a stall. The replay misses them if the rate is
// unknown, or the stall was behind the bottleneck.
//
// Nothing leaves in a stall, so all that it delayed was waiting at once. The most that any stall
// held is the room that we know of, whether that's counted in bytes or in packets.
import ./arrivals { Arrivals }
import ./halt_search
import ./halts { Halt }
import ./hidden_stalls
import ./timing { Timing }
import ./trace { Micros, Record }
import ./units { micros_per_byte, rounded }

data Load { bytes: Int = 0, packets: Int = 0 }

// A packet that came in a stall, and what would have been waiting with it.
data Visit {
  at: Size,
  load: Load,
  is_sure: Bool,  // Whether it came too early for jitter to have hidden the stall's end.
}

// Returns whether each packet met one.
pub fn find_full(records: [Record], timing: Timing, lateness: [Micros]) -> List<Bool> {
  require lateness.size == records.size
  claim result.size == records.size

  visits = halts_of_any_length(Arrivals { records, lateness }, timing)
    .flat_map(halt => visits_in(halt, records, timing))
  var room = Load {}, largest = 0
  for visit in visits {
    largest = max(largest, records[visit.at].size)
    if records[visit.at].arrived is none or not visit.is_sure { continue }
    room = Load {
      bytes: max(room.bytes, visit.load.bytes),
      packets: max(room.packets, visit.load.packets),
    }
  }

  lost = visits.filter(visit => records[visit.at].arrived is none)
  runs_out_of_bytes = lost.any(visit => visit.load.bytes > room.bytes)
  runs_out_of_packets = lost.any(visit => visit.load.packets > room.packets)

  // Part of one packet may have been sent before the stall began.
  var is_full = List.filled(records.size, false)
  for visit in visits {
    if (runs_out_of_bytes and visit.load.bytes > room.bytes - largest)
        or (runs_out_of_packets and visit.load.packets >= room.packets) {
      is_full[visit.at] = true
    }
  }

  is_full
}

// If the link has stalls, the trace's start or an outage may leave only the last part of one.
fn halts_of_any_length(arrivals: Arrivals, timing: Timing) -> List<Halt> {
  if timing.halts.is_empty() { return [] }
  timing.halts
    + halt_search.find(arrivals, timing, timing.rate, timing.jitter else 0, :any_wait)
    + hidden_stalls.find(arrivals, timing)
}

fn visits_in(halt: Halt, records: [Record], timing: Timing) -> List<Visit> {
  jitter = F64(timing.jitter else 0)
  per_byte = micros_per_byte(timing.rate)
  first_service = F64(records[halt.first].size) * per_byte
  var visits = List<Visit>(), waiting = Load {}
  for at in halt.first..=halt.last {
    way_there = if halt.is_at_bottleneck { 0.0 } else { timing.passages[at].queued - first_service }
    time_left = F64(halt.end - records[at].sent) - way_there
    load = Load { bytes: waiting.bytes + records[at].size, packets: waiting.packets + 1 }
    if time_left >= -jitter {
      visits.push(Visit { at, load, is_sure: time_left > jitter })
    } else if halt.is_at_bottleneck and per_byte > 0.0 {
      // The queue may still be full as it drains.
      left = F64(load.bytes) + (time_left + jitter) / per_byte
      if left > 0.0 {
        visits.push(Visit { at, load: Load { bytes: rounded(left) }, is_sure: false })
      }
    }

    if records[at].arrived is not none { waiting = load }
  }

  visits
}
