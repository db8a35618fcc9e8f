import ./samples { game, is_near, trace_of, with_drift }
import ./stretch_samples { expect_like_narrow, narrow }
import ./trace { second }

test "a rate and a queue that show only outside the stretch are unknown" {
  records = trace_of(narrow, 1, game(20, 1))
  fitted = diagnose(records, Stretch { from: 4 * second, until: 5 * second }).profile
  expect fitted.rate is none and fitted.queue is none and fitted.loss_start == 0
}

test "a queue that overflowed only before the stretch has no size in it" {
  records = trace_of(narrow, 1, game(20, 1))
  first = records.find_where(record => record.arrived is none) else never
  from = records[first].sent + 40_000
  fitted = diagnose(records, Stretch { from, until: from + second }).profile
  expect is_near(fitted.rate, 2_000_000, 1) and is_near(fitted.delay, 20_000, 2)
  expect fitted.queue is none and fitted.loss_end is none
}

test "the drift since the trace began isn't part of a stretch's delay" {
  records = with_drift(trace_of(narrow, 1, game(300, 1)), each(400, -400))
  chosen = Stretch { from: 280 * second, until: each(290 * second, 300 * second) }
  found = diagnose(records, chosen)
  expect_like_narrow(found)
  expect is_near(
    chosen.of(records).filter_map(record => found.drift.delay_of(record)).min(),
    20_500,
    3,
  )
}
