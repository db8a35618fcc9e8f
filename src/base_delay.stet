// Guesses at the base delay before a stretch, and at where the queue was last empty, with no
// replay.
import ./drift { Drift }
import ./trace { Record }
import ./units { rounded }

// Returns the base delay, if some packet didn't wait, and each byte took this long to send.
pub fn least_base(records: [Record], clocks: Drift, per_byte: F64) -> Int? {
  records
    .filter_map(record => (try clocks.delay_of(record)) - rounded(F64(record.size) * per_byte))
    .min()
}

// Returns the last packet up to `start` that follows a delivery and can't have waited for it, by
// this base delay.
pub fn last_idle(records: [Record], start: Size, clocks: Drift, base: Int) -> Size {
  var idle = start
  for at, record in reverse records[..start] {
    if clocks.delay_of(record) is some(delay) and record.sent + delay - base <= records[idle].sent {
      break
    }

    idle = at
  }

  idle
}
