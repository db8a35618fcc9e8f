// Finds how far a context has to reach beyond some packets, so that it cuts nothing in two.
import ./halts { Halt }
import ./trace { Record }

// Where a stretch's context ends, as positions in the trace.
pub data Ending {
  finish: Size,
  early_finish: Size,  // If the link speeds up as the stretch ends, no later stall is part of it.
}

pub fn Ending.of(records: [Record], first: Size, end: Size, found: [Halt]) -> Ending {
  require first <= end <= records.size
  claim end <= result.finish <= records.size and end <= result.early_finish <= records.size

  last = past_overtakers(records, first, end)
  Ending { finish: lead_out(records, last, found), early_finish: lead_out(records, last, []) }
}

// Returns the position after the last packet that overtook one of the stretch's. One that was
// quicker than all of the stretch's shows that the delay has dropped, and not a hold.
fn past_overtakers(records: [Record], first: Size, end: Size) -> Size {
  least = records[first..end].filter_map(record => record.delay()).min() else return end
  latest = records[first..end].filter_map(record => record.arrived).max() else return end
  var finish = end
  for at in end..records.size {
    Record { sent, arrived, .. } = records[at]
    if sent + least >= latest or (records[at].delay() else least) < least { break }
    if arrived is some(time) and time < latest { finish = at + 1 }
  }

  finish
}

// Returns where the context begins, so that it cuts no stall and no run of losses. A stall shows
// only beside the deliveries before and after it.
pub fn lead_in(records: [Record], first: Size, found: [Halt]) -> Size {
  var start = first
  while splits_losses(records, start) { start -= 1 }
  for halt in reverse found {
    if halt.first <= start <= halt.last {
      start = records[..halt.first].find_last_where(record => record.arrived is not none) else 0
    }
  }

  start
}

// Returns where it ends, likewise.
fn lead_out(records: [Record], end: Size, found: [Halt]) -> Size {
  var finish = end
  while splits_losses(records, finish) { finish += 1 }
  for halt in found {
    if halt.first < finish <= halt.last + 1 {
      next = records[halt.last + 1..].find_where(record => record.arrived is not none)
      finish = if next is some(skipped) { halt.last + skipped + 2 } else { records.size }
    }
  }

  finish
}

// Whether this packet and the one before it were both lost.
fn splits_losses(records: [Record], at: Int) -> Bool {
  0 < at < records.size and records[at - 1].arrived is none and records[at].arrived is none
}
