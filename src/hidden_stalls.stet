// A stall is *hidden* if losses leave too little of it for halt_search.stet to find.
import ./arrivals { Arrivals }
import ./halt_search { Search }
import ./halts { Halt }
import ./timing { Passage, Timing }
import ./trace { Micros }
import ./units { micros_per_byte, rounded }

// Returns each jump in the excess that could be one, and that the packets soon made up. If the
// delay was already up, someone else's packets are waiting too, and may have filled the queue.
pub fn find(as_logged: Arrivals, timing: Timing) -> List<Halt> {
  (records, arrivals) = (as_logged.records, timing.mark_frozen(as_logged))
  noise = F64(2 * (timing.jitter else 0) + Search.any_wait.shortest)
  var hidden = List<Halt>()
  var open: Halt? = none
  var usual = 0.0
  var last_sent = records[0].sent
  for at, record in records {
    if not arrivals.is_undisturbed(at) { continue }
    Passage { queued, excess } = timing.passages[at]
    if excess - usual <= noise {
      if open.take() is some(halt) { hidden.push(Halt { ..halt, last: at - 1 }) }
    } else if open is some(halt) {
      // Catching up may take as long again as the stall.
      if record.sent > halt.end + halt.length { open = none }
    } else if usual <= noise
        and Micros.of(rounded(excess - usual)) is some(length)
        and length + record.sent - last_sent >= Search.stalls.shortest {
      start = record.sent + rounded(queued - F64(record.size) * micros_per_byte(timing.rate))
      open = Halt {
        first: at,
        last: records.size - 1,
        length,
        start,
        end: start + length,
        is_at_bottleneck: false,
        is_measured: false,
      }
    }

    if open is none { usual = excess }
    last_sent = record.sent
  }

  if open is some(halt) { hidden.push(halt) }
  hidden
}

// Takes the wait in each of them out of the excess.
pub fn without_waits(passages: [Passage], hidden: [Halt]) -> List<Passage> {
  claim result.size == passages.size

  var calm = copy passages
  for halt in hidden {
    for edit passage in calm[halt.first..=halt.last] {
      passage.excess = max(passage.excess - F64(halt.length), 0.0)
    }
  }

  calm
}
