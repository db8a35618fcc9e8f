// When the imitation link's bottleneck is stalled. It's all worked out from the time, so waiting
// through any number of stalls costs the same.

must not panic

import ./profile { Period }
import ./trace { Micros }

// One stall begins at `start`, and the others whole periods before and after it.
pub data Schedule { start: Micros, period: Period, length: Micros } where length < period

// Whether the microsecond that begins at this time is part of a stall.
pub spec fn Schedule.is_stalled(self, time: Int) -> Bool {
  (time - @start).floor_mod(@period) < @length
}

// A clock that stands still during the stalls.
pub spec fn Schedule.clock(self, time: Int) -> Int {
  (time - @start).floor_div(@period) * (@period - @length)
    + max((time - @start).floor_mod(@period) - @length, 0)
}

pub proof fn clock_skips_stalls(schedule: Schedule, time: Int) {
  claim schedule.clock(time + 1) - schedule.clock(time)
    == if schedule.is_stalled(time) { 0 } else { 1 }
}

pub proof fn clock_never_goes_back(schedule: Schedule, earlier: Int, later: Int) {
  require earlier <= later
  claim schedule.clock(earlier) <= schedule.clock(later)
}

// How much of this time the bottleneck spends sending.
pub fn Schedule.working_time(self, from: Micros, to: Micros) -> Micros {
  proved require from <= to
  claim result == @clock(to) - @clock(from) and result <= to - from

  @reading(to) - @reading(from)
}

// Returns when the bottleneck has had this much working time. Work that takes none is done at once,
// unless it has to wait for a stall to end.
pub fn Schedule.finish(self, from: Micros, work: Int) -> i128 {
  proved require 0 <= work <= 1 << 62
  claim result >= from + work and @clock(result) - @clock(from) == work
  claim if work > 0 { not @is_stalled(result - 1) } else { not @is_stalled(result) }

  if work == 0 {
    return from + max(@length - (from - @start).floor_mod(@period), 0)
  }

  last = @reading(from) + work - 1
  working = @period - @length
  i128(last.floor_div(working)) * @period + @start + @length + last.floor_mod(working) + 1
}

fn Schedule.reading(self, time: Micros) -> Int {
  claim result == @clock(time)

  (time - @start).floor_div(@period) * (@period - @length)
    + max((time - @start).floor_mod(@period) - @length, 0)
}
