import ./samples { game, profile_of, trace_of, with_extra_delay }

test "a trace with no arrivals gives no evidence" {
  expect profile_of(List.filled_by(each(0, 1, 500), i => Record {
    sent: i * 1000,
    size: 100,
    arrived: none,
  })) == Profile {}
}

test "one packet gives only a delay" {
  expect profile_of([Record { sent: 5, size: 100, arrived: 25 }]) == Profile { delay: 20 }
}

test "any trace gives a profile that can be saved and loaded" (unsorted: List<Record>) {
  fitted = profile_of(unsorted.sorted_by(record => record.sent))
  expect profile.decode(profile.encode(fitted)) == fitted
}

test "delays that never vary show no rate, jitter or reordering" (
  sent: List<(u16, u16, Bool)>,
  delay: u16,
) {
  records = sent.sorted().map(((time, size, is_lost)) => Record {
    sent: Int(time),
    size: max(Int(size), 1),
    arrived: if is_lost { none } else { Int(time) + delay },
  })

  fitted = profile_of(records)
  expect fitted.rate is none and (fitted.jitter else 0) == 0 and (fitted.reorder else 0) == 0
  expect fitted.delay
    == if records.any(record => record.arrived is not none) { some(Int(delay)) } else { none }
}

test "the fitted delay is never more than a packet took" (sent: List<(u16, u8, u16?)>) {
  records = sent.sorted_by(packet => packet.0).map(((time, size, delay)) => Record {
    sent: Int(time),
    size: 1 + 256 * Int(size),
    arrived: delay.map(micros => Int(time) + micros),
  })

  if profile_of(records).delay is some(least) {
    expect records.all(record => (record.delay() else least) >= least)
  }
}

test "clocks that were set differently spoil only the delay" {
  records = trace_of(Profile { delay: 25_000, jitter: 3000, rate: 2_000_000 }, 1, game(10, 1))
  unix_time = 1_800_000_000_000_000
  shifted = each(
    records.map(record => Record { ..record, sent: record.sent + unix_time }),
    with_extra_delay(records, _ => unix_time),
  )
  expect profile_of(shifted) == Profile { ..profile_of(records), delay: none }
}
