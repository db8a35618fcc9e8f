import ./fit { diagnose }
import ./link { Fate }
import ./profile { Profile }
import ./samples { fates_of, game, records_of }
import ./trace { Packet, second }

const calm = Profile { delay: 20_000, jitter: 1000 }

fn roughened(link: Profile, jitter: Micros = 8000) -> Profile {
  Profile { ..link, jitter, loss_start: 50_000, loss_end: 400_000 }
}

data Span { start: Int, length: Int }

fn Span.has(self, time: Int) -> Bool { @start <= time < @start + @length }

fn seconds(from: Int, to: Int) -> Span {
  Span { start: from * second, length: (to - from) * second }
}

// Takes the rough link's fates for what's sent in the spells, and the usual link's for the rest.
fn with_spells(
  usual: Profile,
  rough: Profile,
  spans: [Span],
  seed: Int,
  packets: [Packet],
) -> List<Fate> {
  var fates = fates_of(usual, seed, packets)
  for at, fate in fates_of(rough, seed, packets) {
    if spans.any(span => span.has(packets[at].sent)) { fates[at] = fate }
  }

  fates
}

test "a bad spell doesn't give a size to a queue that never overflowed" {
  link = Profile { ..calm, rate: each(2_000_000, 10_000_000) }
  packets = game(300, 1)
  fates = with_spells(link, roughened(link), [seconds(120, 180)], 1, packets)
  fitted = diagnose(records_of(packets, fates)).profile
  expect fitted.rate is not none
  expect fitted.queue == none
}
