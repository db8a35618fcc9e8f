// Measures a trace and its imitation in the same way, and sets them side by side.
import unicode
import ./fit
import ./link { Link, Loss }
import ./profile { Profile }
import ./quantile { Percent, Ranking }
import ./stretch { Stretch }
import ./stretch_fit
import ./trace { Micros, Packet, Record, second }

const unknown = "unknown"

// Sends the trace's own packets through the profile's link, and returns a table of both. They
// all go through, since those before the stretch use up luck and fill the queue.
pub fn compare(
  records: [Record],
  model: Profile,
  seed: Int,
  stall_at: Micros? = none,
  chosen: Stretch = Stretch {},
) -> Text uses nothing {
  original = measure(records, chosen)
  imitated = measure(imitate(records, model, seed, stall_at), chosen)

  var rows: List<List<Text>> = [["", "trace", "imitation"]]
  for at, (label, value) in original { rows.push([label, value, imitated[at].1]) }
  unicode.format_table(rows, [:left, :right, :right])
}

fn imitate(records: [Record], model: Profile, seed: Int, stall_at: Micros? = none) -> List<Record> {
  var imitation = Link.new(model, seed, stall_at)
  records.map(record => {
    packet = Packet { sent: record.sent, size: record.size }
    imitation.send(packet).record_of(packet)
  })
}

// Returns a label and a value for each statistic.
fn measure(whole: [Record], chosen: Stretch = Stretch {}) -> List<(Text, Text)> {
  records = chosen.of(whole)
  fit.Diagnosis { causes, drift, stalls, overtaken, .. } = stretch_fit.diagnose(whole, chosen)
  runs = loss_runs(records)
  delays = records.filter_map(record => drift.delay_of(record))
  (delivered, least) = (delays.size, delays.min())
  ranking = Ranking.new(delays)
  [
    ("packets", "{records.size}"),
    ("lost", percent(runs.sum(), records.size)),
    ("  to a full queue", share_lost(causes, :queue)),
    ("  in outages", share_lost(causes, :outage)),
    ("  at random", share_lost(causes, :random)),
    ("runs of losses", "{runs.size}"),
    ("longest run", "{runs.max() else 0}"),
    ("reordered", percent(overtaken, delivered)),
    ("least delay", milliseconds(least)),
    ("extra delay, median", milliseconds(extra_delay(ranking, 50, least))),
    ("extra delay, 95%", milliseconds(extra_delay(ranking, 95, least))),
    ("extra delay, most", milliseconds(extra_delay(ranking, 100, least))),
    ("stalls", "{stalls.count}"),
    ("longest stall", milliseconds(stalls.longest)),
    ("throughput", throughput(records)),
  ]
}

// Returns the length of each run of losses.
fn loss_runs(records: [Record]) -> List<Int> {
  var runs = List<Int>(), length = 0
  for record in records {
    if record.arrived is none {
      length += 1
    } else if length > 0 {
      runs.push(replace(edit length, 0))
    }
  }

  if length > 0 { runs.push(length) }
  runs
}

// Delays are measured from the least, so that they compare even if the two clocks differ.
fn extra_delay(delays: Ranking, rank: Percent, least: Int?) -> Int? {
  (try delays.at(rank)) - (try least)
}

fn share_lost(causes: [Loss?], cause: Loss) -> Text {
  percent(causes.count(each => each == cause), causes.size)
}

// What was delivered, over the time from the first send to the last.
fn throughput(records: [Record]) -> Text {
  span = (records.last()?.sent else 0) - (records.first()?.sent else 0)
  if span == 0 { return unknown }

  bytes = records.sum(record => if record.arrived is none { 0 } else { record.size })
  "{(F64(bytes) * 8.0 / 1000.0 * F64(second) / F64(span)).to_fixed(1)} kbit/s"
}

fn percent(part: Int, whole: Int) -> Text {
  if whole == 0 { unknown } else { "{(100.0 * F64(part) / F64(whole)).to_fixed(2)}%" }
}

fn milliseconds(micros: Int?) -> Text {
  "{(F64(micros else return unknown) / 1000.0).to_fixed(1)} ms"
}
