// The part of a trace that's chosen by --from and --until.
import ./trace { Micros, Record }

// The packets that were sent at or after `from`, and before `until`.
pub data Stretch { from: Micros? = none, until: Micros? = none }

pub fn Stretch.of(self, records: [Record]) -> [Record] {
  (first, end) = @bounds(records)
  records[first..end]
}

// Returns where its packets begin and end among these, which are in sending order.
pub fn Stretch.bounds(self, records: [Record]) -> (Size, Size) {
  claim result.0 <= result.1 <= records.size
  claim if records.is_sorted_by(record => record.sent) {
    every at, record in records { (result.0 <= at < result.1) == @has(record) }
  }

  first = if @from is some(time) { count_before(records, time) } else { 0 }
  end = if @until is some(time) { count_before(records, time) } else { records.size }
  (first, max(first, end))
}

// A stretch is the same packets in any part of the trace that has them all.
pub proof fn is_same_in_part(chosen: Stretch, records: [Record], start: Size, finish: Size) {
  require records.is_sorted_by(record => record.sent)
  require start <= chosen.bounds(records).0 < chosen.bounds(records).1 <= finish <= records.size
  claim chosen.of(records[start..finish]) == chosen.of(records)
}

pub spec fn Stretch.has(self, record: Record) -> Bool {
  (@from is none or (@from is some(from) and from <= record.sent))
    and (@until is none or (@until is some(until) and record.sent < until))
}

fn count_before(records: [Record], time: Micros) -> Size {
  records.partition_point(record => record.sent < time)
}
