// Fits a stretch with the packets around it, its *context*.
//
// A stretch can begin or end partway through an outage or a stall. Cut out by itself, it would
// show what's left of those as random loss or jitter.
import ./fit { Diagnosis }
import ./halts { Halt }
import ./reordering
import ./stalls
import ./stretch { Stretch }
import ./trace { Record }

pub fn diagnose(records: [Record], chosen: Stretch) -> Diagnosis uses nothing {
  (first, end) = chosen.bounds(records)
  if end - first == records.size { return fit.diagnose(records, chosen) }

  whole = stalls.timing_of(records, reordering.lateness(records))
    else return fit.diagnose(records, chosen)
  start = lead_in(records, first, whole.halts)
  fit.diagnose(records[start..lead_out(records, end, whole.halts)], chosen)
}

// Returns where the context begins, so that it cuts no stall and no run of losses. A stall shows
// only beside the deliveries before and after it.
fn lead_in(records: [Record], first: Size, found: [Halt]) -> Size {
  var start = first
  while splits_losses(records, start) { start -= 1 }
  for halt in reverse found {
    if halt.first <= start <= halt.last {
      start = records[..halt.first].find_last_where(record => record.arrived is not none) else 0
    }
  }

  start
}

// Returns where it ends, likewise.
fn lead_out(records: [Record], end: Size, found: [Halt]) -> Size {
  var finish = end
  while splits_losses(records, finish) { finish += 1 }
  for halt in found {
    if halt.first < finish <= halt.last + 1 {
      rest = records[halt.last + 1..]
      finish =
        halt.last + 2 + (rest.find_where(record => record.arrived is not none) else (rest.size - 1))
    }
  }

  finish
}

// Whether this packet and the one before it were both lost.
fn splits_losses(records: [Record], at: Int) -> Bool {
  0 < at < records.size and records[at - 1].arrived is none and records[at].arrived is none
}
