// Fits Gilbert's two-state model of loss, in which a good state delivers every packet, and a bad
// one loses every packet.
import ./profile { Chance, share }

// What a packet shows of the model's state. One that could have been lost for another reason shows
// nothing, whether or not it arrived, since counting only the survivors would bias the fit.
pub type State = good | bad | hidden

// How often each state followed each other, with no hidden packet between them.
pub data Steps { good_to_good: Size, good_to_bad: Size, bad_to_good: Size, bad_to_bad: Size }

pub fn count_steps(states: [State]) -> Steps {
  claim result.good_to_good == steps_between(states, :good, :good)
  claim result.good_to_bad == steps_between(states, :good, :bad)
  claim result.bad_to_good == steps_between(states, :bad, :good)
  claim result.bad_to_bad == steps_between(states, :bad, :bad)

  var steps = Steps { good_to_good: 0, good_to_bad: 0, bad_to_good: 0, bad_to_bad: 0 }
  for at in 1..states.size {
    match (states[at - 1], states[at]) {
      (:good, :good) => steps.good_to_good += 1
      (:good, :bad) => steps.good_to_bad += 1
      (:bad, :good) => steps.bad_to_good += 1
      (:bad, :bad) => steps.bad_to_bad += 1
      (:hidden, _) | (_, :hidden) => {}
    }
  }

  steps
}

pub spec fn steps_between(states: [State], from: State, to: State) -> Int {
  range_list(1, states.size).count(at => states[at - 1] == from and states[at] == to)
}

pub fn Steps.start_chance(self) -> Chance? { share(@good_to_bad, @good_to_good) }

// A burst that's never seen to end isn't evidence that bursts last forever.
pub fn Steps.end_chance(self) -> Chance? {
  if @bad_to_good == 0 { none } else { share(@bad_to_good, @bad_to_bad) }
}
