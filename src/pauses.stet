// A trace shows nothing of the link while nothing is sent, as between two sessions. So whatever is
// averaged over time leaves out the pauses, and goes by *active* time.
import ./trace { Record, in_sending_order, second }

// A gap between two packets is never taken for a pause unless it's longer than this.
pub const shortest_pause = second

// Returns when each packet was sent, counted from the first, if no gap were over `longest_gap`.
pub fn active_times(records: [Record], longest_gap: Int) -> List<Int> {
  require longest_gap >= 0
  claim result.size == records.size
  claim if in_sending_order(records) { result.is_sorted() }

  var times = List<Int>(), time = 0
  for at, record in records {
    invariant if in_sending_order(records) {
      times.is_sorted() and every earlier in times { earlier <= time }
    }

    if at > 0 { time += min(record.sent - records[at - 1].sent, longest_gap) }
    times.push(time)
  }

  times
}

// Returns the active time from the first packet to the last.
pub fn active_span(records: [Record]) -> Int { active_times(records, shortest_pause).last() else 0 }

// Returns the time from the first packet to the last, with nothing at all for a pause.
pub fn busy_span(records: [Record]) -> Int {
  var span = 0
  for at in 1..records.size {
    gap = records[at].sent - records[at - 1].sent
    if gap <= shortest_pause { span += gap }
  }

  span
}
