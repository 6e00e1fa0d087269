// The steps toward the promises about a pairing.
part of pairing

proof fn frames_are_mirrored(left: Move, right: Move, delay: Delay, distance: Int, end: Int) {
  require is_clear_before(left, right, delay, distance, end)
  claim is_clear_before(right, left, -delay, distance, end - delay)
  claim outcome_on(right, left, -delay, distance, end - delay)
    == swapped(outcome_on(left, right, delay, distance, end))
}

proof fn outcome_is_mirrored(
  left: Move,
  right: Move,
  delay: Delay,
  distance: Int,
  outcome: Outcome,
) {
  require gives(left, right, delay, distance, outcome)
  claim gives(right, left, -delay, distance, swapped(outcome))

  if outcome != :miss {
    prove every first: Int {
      if outcome_on(left, right, delay, distance, first) == outcome
          and is_clear_before(left, right, delay, distance, first) {
        gives(right, left, -delay, distance, swapped(outcome))
      }
    } by {
      frames_are_mirrored(left, right, delay, distance, first)
    }
  }
}

pub proof fn rule_is_mirrored(left: Move, right: Move, delay: Delay, distance: Int) {
  claim every outcome: Outcome {
    gives(left, right, delay, distance, outcome)
      == gives(right, left, -delay, distance, swapped(outcome))
  } by {
    if gives(left, right, delay, distance, outcome) {
      outcome_is_mirrored(left, right, delay, distance, outcome)
    }
  }
}

proof fn stuns_and_pushes_change_no_frame(
  left: Move,
  right: Move,
  new_left: Move,
  new_right: Move,
  delay: Delay,
) {
  require is_same_but_for_guarding(left, new_left), is_same_but_for_guarding(right, new_right)
  claim every d: Int, frame: Int {
    outcome_on(left, right, delay, d, frame) == outcome_on(new_left, new_right, delay, d, frame)
  }
}
