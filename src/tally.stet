// Compares how lossy different groups of packets are.
import ./likelihood
import ./trace { Record }

// What became of the packets that followed a delivery. So a run of losses counts once, and one
// random burst can't pass for a wall.
pub data Tally { deliveries: Int = 0, loss_runs: Int = 0 }

pub fn Tally.count(edit self, record: Record) {
  if record.arrived is none { @loss_runs += 1 } else { @deliveries += 1 }
}

fn Tally.plus(self, other: Tally) -> Tally {
  Tally { deliveries: @deliveries + other.deliveries, loss_runs: @loss_runs + other.loss_runs }
}

fn Tally.minus(self, other: Tally) -> Tally {
  Tally { deliveries: @deliveries - other.deliveries, loss_runs: @loss_runs - other.loss_runs }
}

pub fn Tally.is_lossier_than(self, other: Tally) -> Bool {
  F64(@loss_runs) * F64(other.deliveries) > F64(other.loss_runs) * F64(@deliveries)
}

// How much likelier it makes the two to give each its own chance of loss, as a natural logarithm.
pub fn Tally.evidence_against(self, other: Tally) -> F64 {
  @log_likelihood() + other.log_likelihood() - @plus(other).log_likelihood()
}

fn Tally.log_likelihood(self) -> F64 { likelihood.of_counts(@deliveries, @loss_runs) }

pub data Split {
  bin: Int,       // The first on the lossier side.
  evidence: F64,  // That the two sides differ.
}

// Returns the likeliest of the splits that have the evidence that's `needed` at their bin. Ties go
// to the higher bin.
pub fn best_split(tallies: [Tally], needed: fn(Int) -> F64) -> Split? {
  claim if tallies.all(tally => tally.loss_runs == 0) { result is none }

  var whole = Tally {}, below = Tally {}, best: Split? = none
  for tally in tallies { whole = whole.plus(tally) }
  if whole.loss_runs == 0 { return none }

  for bin in 1..tallies.size {
    below = below.plus(tallies[bin - 1])
    above = whole.minus(below)
    if not above.is_lossier_than(below) { continue }
    evidence = below.evidence_against(above)
    if evidence >= needed(bin) and evidence >= (best?.evidence else 0.0) {
      best = Split { bin, evidence }
    }
  }

  best
}
