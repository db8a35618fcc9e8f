import random

// Each packet arrives with its excess, in microseconds. Returns which of them stay up.
fn staying_up(excesses: [Int], gap: Int = 20_000) -> List<Int> {
  records = List.filled_by(excesses.size, at => Record {
    sent: at * gap,
    size: 200,
    arrived: at * gap + excesses[at],
  })

  passages = excesses.map(excess => Passage { queued: 0.0, excess: F64(excess) })
  sightings_in(records, passages, List.filled(records.size, 0))
    .filter(sighting => sighting.stays_up)
    .map(sighting => sighting.at)
}

fn jitter(count: Size, width: Int, seed: Int) -> List<Int> {
  var rng = random.new(seed)
  List.filled_by(count, _ => rng.between(0, width))
}

expect staying_up([]) == []
expect staying_up(List.filled(100, 0)) == []

test "jitter doesn't stay up, even where a spell begins or ends" {
  seed = each(1..=20)
  calm = jitter(each(0, 100, 108), each(0, 1000), seed)
  expect staying_up(calm + jitter(200, each(2000, 8000), seed) + calm) == []
}

test "a short wait in a deep queue stays up, and so does a long one in a shallow queue" {
  (count, depth) = each((2, 60_000), (100, 12_000))
  var excesses = jitter(400, 8000, each(1..=20))
  for edit excess in excesses[200..200 + count] { excess += depth }
  (excesses[199], excesses[200 + count]) = (0, 0)
  expect staying_up(excesses) == List.filled_by(count, at => 200 + at)
}

test "a queue that keeps filling and emptying stays up, though it comes back to the base" {
  excesses = List.filled_by(400, at => at % 8 * 2000)
  expect staying_up(excesses) == List.filled_by(400, at => at).filter(at => at % 8 > 0)
}

test "a queue that a single burst fills stays up" {
  excesses = List.filled(4000, 0) + List.filled_by(20, at => 100 + 100 * at) + List.filled(4000, 0)
  expect staying_up(excesses, gap: 100) == List.filled_by(20, at => 4000 + at)
}
