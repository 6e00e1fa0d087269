// Shows that a row ends just where an outcome changes, and that a longer wait changes nothing.
part of timings

proof fn difference_is_a_change(a: Outcomes, b: Outcomes, left: Move, right: Move, delay: Int) {
  require is_exact(a, left, right, delay), is_exact(b, left, right, delay + 1), a != b
  claim changes_after(left, right, delay)

  prove every outcome: Outcome {
    if not changes_after(left, right, delay) { a.of(outcome) == b.of(outcome) }
  } by {
    distances.same_members_are_equal(a.of(outcome), b.of(outcome))
  }
}

proof fn late_start_changes_nothing(found: Outcomes, left: Move, right: Move, delay: Delay) {
  require delay >= left.poses.size, is_exact(found, left, right, left.poses.size)
  claim is_exact(found, left, right, delay)

  prove every d in 0..endless {
    every outcome: Outcome {
      gives(left, right, delay, d, outcome) == gives(left, right, left.poses.size, d, outcome)
    }
  } by {
    waiting_keeps_the_outcome(left, right, delay, left.poses.size, d)
    waiting_keeps_the_outcome(left, right, left.poses.size, delay, d)
  }
}

proof fn early_start_changes_nothing(found: Outcomes, left: Move, right: Move, delay: Delay) {
  require delay <= -right.poses.size, is_exact(found, left, right, -right.poses.size)
  claim is_exact(found, left, right, delay)

  prove every d in 0..endless {
    every outcome: Outcome {
      gives(left, right, delay, d, outcome) == gives(left, right, -right.poses.size, d, outcome)
    }
  } by {
    waiting_keeps_the_outcome(right, left, -delay, right.poses.size, d)
    waiting_keeps_the_outcome(right, left, right.poses.size, -delay, d)
    pairing.rule_is_mirrored(left, right, -right.poses.size, d)
  }
}

// Any two delays that start the right move after the left one has ended have the same outcome.
proof fn waiting_keeps_the_outcome(left: Move, right: Move, a: Delay, b: Delay, distance: Int) {
  require a >= left.poses.size, b >= left.poses.size
  claim every outcome: Outcome {
    if gives(left, right, a, distance, outcome) { gives(left, right, b, distance, outcome) }
  }

  prove every end: Int {
    if is_clear_before(left, right, a, distance, end)
        and outcome_on(left, right, a, distance, end) != :miss {
      gives(left, right, b, distance, outcome_on(left, right, a, distance, end))
    }
  } by {
    shift(left, right, a, b, distance, end)
  }
}

// The same moment of the fight, when the right move starts at `b` and not at `a`.
spec fn shifted(frame: Int, a: Int, b: Int) -> Int {
  if frame < a { frame } else { frame - a + b }
}

proof fn shift(left: Move, right: Move, a: Delay, b: Delay, distance: Int, end: Int) {
  require a >= left.poses.size, b >= left.poses.size
  require end < left.poses.size or end >= a
  require is_clear_before(left, right, a, distance, end)
  claim is_clear_before(left, right, b, distance, shifted(end, a, b))
  claim outcome_on(left, right, b, distance, shifted(end, a, b))
    == outcome_on(left, right, a, distance, end)
}
