// Fits a stretch with the packets around it, its *context*.
//
// A stretch can begin or end partway through an outage. Cut out by itself, it would show what's
// left of that as random loss.
import ./fit { Diagnosis }
import ./stretch { Stretch }
import ./trace { Record }

pub fn diagnose(records: [Record], chosen: Stretch) -> Diagnosis uses nothing {
  (first, end) = chosen.bounds(records)
  fit.diagnose(records[lead_in(records, first)..lead_out(records, end)], chosen)
}

// Returns where the context begins.
fn lead_in(records: [Record], first: Size) -> Size {
  var start = first
  while splits_losses(records, start) { start -= 1 }
  start
}

// Returns where the context ends.
fn lead_out(records: [Record], end: Size) -> Size {
  var finish = end
  while splits_losses(records, finish) { finish += 1 }
  finish
}

// Whether this packet and the one before it were both lost.
fn splits_losses(records: [Record], at: Int) -> Bool {
  0 < at < records.size and records[at - 1].arrived is none and records[at].arrived is none
}
