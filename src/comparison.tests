import ./samples { at_50_hz, cafe, game, is_near, of_all_sizes, trace_of, with_drift, with_freezes }

test "the statistics, worked by hand" {
  arrivals: List<Int?> = [10_000, none, none, 390_000, 380_000, none]
  records = List.filled_by(6, at => Record { sent: at * 90_000, size: 450, arrived: arrivals[at] })
  expect compare(records, Profile { delay: 5000 }, 1) == """
                               trace    imitation
    packets                        6            6
    lost                      50.00%        0.00%
      to a full queue          0.00%        0.00%
      in outages               0.00%        0.00%
      at random               50.00%        0.00%
    runs of losses                 2            0
    longest run                    2            0
    reordered                 33.33%        0.00%
    least delay              10.0 ms       5.0 ms
    extra delay, median      10.0 ms       0.0 ms
    extra delay, 95%        110.0 ms       0.0 ms
    extra delay, most       110.0 ms       0.0 ms
    stalls                         0            0
    longest stall             0.0 ms       0.0 ms
    throughput           24.0 kbit/s  48.0 kbit/s

    """
}

test "what can't be measured is unknown" {
  expect measure([]).count(row => row.1 == unknown) == 10
  expect measure([Record { sent: 0, size: 1, arrived: none }]).count(row => row.1 == unknown) == 9
}

test "a fitted profile treats other traffic as the original link does" {
  fitted = fit.diagnose(trace_of(cafe, 1, game(600, 1))).profile

  // Both links get the same seed, since where the outages fall can change the losses by a tenth.
  real = trace_of(cafe, 2, game(600, 2))
  imitated = imitate(real, fitted, 2)

  expect is_near(loss_runs(imitated).sum(), loss_runs(real).sum(), 3)
  expect is_near(loss_runs(imitated).size, loss_runs(real).size, 5)
  real_delays = Ranking.new(real.filter_map(record => record.delay()))
  imitated_delays = Ranking.new(imitated.filter_map(record => record.delay()))
  for rank in [5, 50, 95] {
    expect is_near(imitated_delays.at(rank), real_delays.at(rank) else 0, 5)
  }
}

fn delay_rows(records: [Record]) -> List<Text> {
  measure(records).filter(row => row.0.contains("delay")).map(row => row.1)
}

test "clock drift is left out of the delays" {
  link = Profile { delay: 20_000, jitter: 800, rate: 2_000_000, queue: 12_000 }
  records = trace_of(link, 1, game(120, 1))
  expect delay_rows(with_drift(records, each(50, -50, 500))) == delay_rows(records)
}

test "a queue that the trace itself fills slowly isn't taken for drift" {
  // These are sent at 2 Mbit/s, which is 200 or 400 ppm more than the link can take.
  seed = each(1..=5)
  var packets = of_all_sizes(10_000, 0, seed)
  for at in 1..packets.size {
    packets[at].sent = packets[at - 1].sent + 4 * packets[at - 1].size
  }

  link = Profile { delay: 20_000, jitter: each(0, 1000), rate: each(1_999_600, 1_999_200) }
  records = trace_of(link, seed, packets)
  delays = records.filter_map(record => record.delay()).sorted()
  expect delay_rows(records).last() == milliseconds(delays[delays.size - 1] - delays[0])
}

test "stalls are counted in both columns, worked by hand" {
  records = with_freezes(at_50_hz(4), [(1_000_000, 200_000), (3_000_000, 400_000)])
  link = Profile { delay: 20_000, stall_every: 2_000_000, stall_length: 300_000 }
  expect compare(records, link, 1, stall_at: 1_000_000) == """
                               trace    imitation
    packets                      201          201
    lost                       0.00%        0.00%
      to a full queue          0.00%        0.00%
      in outages               0.00%        0.00%
      at random                0.00%        0.00%
    runs of losses                 0            0
    longest run                    0            0
    reordered                  0.00%        0.00%
    least delay              20.0 ms      20.0 ms
    extra delay, median       0.0 ms       0.0 ms
    extra delay, 95%        200.0 ms     200.0 ms
    extra delay, most       400.0 ms     300.0 ms
    stalls                         2            2
    longest stall           400.0 ms     300.0 ms
    throughput           80.4 kbit/s  80.4 kbit/s

    """
}

// Returns the imitation's value in the row that has this label.
fn imitated_value(report: Str, label: Str) -> Text {
  row = report.lines().first_where(line => line.starts_with(label)) else panic("no such row")
  words = row.words().list()
  words.last_items(if words.last() == "ms" { 2 } else { 1 }).join(" ")
}

test "choosing a stretch changes no packet's fate in the imitation" {
  link = Profile { ..cafe, stall_every: 1_700_000, stall_length: 300_000 }
  (seed, stall_at) = each<(Int, Micros?)>((1, none), (2, 900_000))
  packets = game(6, 1)
  records = trace_of(Profile { delay: 5000 }, 1, packets)
  imitated = trace_of(link, seed, packets, stall_at)
  for from in 0..5_900_000 by 100_001 {
    chosen = Stretch { from, until: from + 50_000 }
    report = compare(records, link, seed, stall_at, chosen)
    own = imitated.filter(record => from <= record.sent < from + 50_000)
    expect imitated_value(report, "lost") == percent(trace.count_lost(own), own.size)
    expect imitated_value(report, "least delay")
      == milliseconds(own.filter_map(record => record.delay()).min())
  }
}
