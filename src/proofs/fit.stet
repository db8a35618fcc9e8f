// The steps that tie the fitted chances of loss to the causes of the losses.
part of fit

proof fn steps_are_pairs(causes: [Loss?], is_full: [Bool], states: [State]) {
  require is_full.size == causes.size, states.size == causes.size
  require every at in 0..causes.size {
    (states[at] == :bad) == (causes[at] == :random)
      and (states[at] == :good) == (causes[at] is none and not is_full[at])
  }

  claim steps_between(states, :good, :good) == count_pairs(causes, is_full, false, false)
  claim steps_between(states, :good, :bad) == count_pairs(causes, is_full, false, true)
  claim steps_between(states, :bad, :good) == count_pairs(causes, is_full, true, false)
  claim steps_between(states, :bad, :bad) == count_pairs(causes, is_full, true, true)
  claim if not causes.has(:random) {
    steps_between(states, :good, :bad) == 0 and steps_between(states, :bad, :good) == 0
  }
}

proof fn good_steps_are_deliveries(records: [Record], states: [State]) {
  require states.size == records.size
  require every at in 0..records.size {
    if states[at] == :good { records[at].arrived is not none }
  }

  claim steps_between(states, :good, :good) <= count_deliveries_in_a_row(records)
}
