// What a designer can rely on in any pairing.
part of pairing

// The rule never gives one distance two outcomes.
pub proof fn only_one_outcome(
  left: Move,
  right: Move,
  delay: Int,
  distance: Int,
  a: Outcome,
  b: Outcome,
) {
  require gives(left, right, delay, distance, a), gives(left, right, delay, distance, b)
  claim a == b
}

// The sets stop at `endless`. Nothing can land from there on, so an interval such as "105+" is true
// of every distance, and only a miss is ever open-ended.
pub proof fn far_apart_is_a_miss(left: Move, right: Move, delay: Int, distance: Int) {
  require distance >= endless - 1
  claim gives(left, right, delay, distance, :miss)
}

// The same outcome, once the fighters have changed sides.
pub spec fn swapped(outcome: Outcome) -> Outcome {
  match outcome {
    :left => :right
    :right => :left
    :trade => :trade
    :miss => :miss
  }
}

// Swapping the fighters and mirroring the stage swaps the winner and changes nothing else.
pub proof fn swapping_swaps_the_winner(
  left: Move,
  right: Move,
  delay: Delay,
  distance: Distance,
  outcome: Outcome,
) {
  require distance < endless
  claim outcomes(left, right, delay).of(outcome).has(distance)
    == outcomes(right, left, -delay).of(swapped(outcome)).has(distance)

  rule_is_mirrored(left, right, delay, distance)
}

// The intervals themselves are the same, and not just the distances in them.
pub proof fn swapping_changes_nothing_else(left: Move, right: Move, delay: Delay) {
  spec found = outcomes(left, right, delay)
  spec mirrored = outcomes(right, left, -delay)
  claim mirrored.left == found.right and mirrored.right == found.left
  claim mirrored.trade == found.trade and mirrored.miss == found.miss

  prove every outcome: Outcome { found.of(outcome) == mirrored.of(swapped(outcome)) } by {
    prove every d in 0..endless {
      found.of(outcome).has(d) == mirrored.of(swapped(outcome)).has(d)
    } by {
      swapping_swaps_the_winner(left, right, delay, d, outcome)
    }

    distances.same_members_are_equal(found.of(outcome), mirrored.of(swapped(outcome)))
  }
}

// Whoever loses or trades was struck on a frame that had something to be struck. That covers a
// fighter who's invulnerable on only some frames, since those have nothing.
pub proof fn only_the_vulnerable_are_struck(
  left: Move,
  right: Move,
  delay: Delay,
  distance: Distance,
) {
  require distance < endless

  spec found = outcomes(left, right, delay)
  claim if found.left.has(distance) or found.trade.has(distance) {
    any frame: Int {
      is_clear_before(left, right, delay, distance, frame)
        and left_strikes(left.pose_on(frame), right.pose_on(frame - delay), distance)
        and not right.pose_on(frame - delay).hurt.is_empty()
    }
  }

  claim if found.right.has(distance) or found.trade.has(distance) {
    any frame: Int {
      is_clear_before(left, right, delay, distance, frame)
        and right_strikes(left.pose_on(frame), right.pose_on(frame - delay), distance)
        and not left.pose_on(frame).hurt.is_empty()
    }
  }
}

// A fighter who's invulnerable whenever the other strikes can't lose, or even trade.
pub proof fn invulnerable_is_never_struck(
  left: Move,
  right: Move,
  delay: Delay,
  distance: Distance,
) {
  require distance < endless
  require every frame in 0..left.poses.size {
    left.poses[frame].hit.is_empty() or right.pose_on(frame - delay).hurt.is_empty()
  }

  claim not outcomes(left, right, delay).left.has(distance)
  claim not outcomes(left, right, delay).trade.has(distance)
}

// The two moves differ in nothing but their stuns and pushes.
pub spec fn is_same_but_for_guarding(a: Move, b: Move) -> Bool {
  a.priority == b.priority and every frame: Int {
    Pose { ..a.pose_on(frame), stun: 0, push: 0 } == Pose { ..b.pose_on(frame), stun: 0, push: 0 }
  }
}

// Stuns and pushes change no outcome, and charts and reaches are made of those.
pub proof fn stuns_and_pushes_change_no_outcome(
  left: Move,
  right: Move,
  new_left: Move,
  new_right: Move,
  delay: Delay,
) {
  require is_same_but_for_guarding(left, new_left), is_same_but_for_guarding(right, new_right)

  spec found = outcomes(left, right, delay)
  spec changed = outcomes(new_left, new_right, delay)
  claim every outcome: Outcome { found.of(outcome) == changed.of(outcome) } by {
    stuns_and_pushes_change_no_frame(left, right, new_left, new_right, delay)
    distances.same_members_are_equal(found.of(outcome), changed.of(outcome))
  }
}

// Nor do they change the wins that answers are made of.
pub proof fn stuns_and_pushes_change_no_win_in_time(
  left: Move,
  right: Move,
  new_left: Move,
  new_right: Move,
  delay: Delay,
) {
  require is_same_but_for_guarding(left, new_left), is_same_but_for_guarding(right, new_right)
  require left.poses.size == new_left.poses.size

  spec found = right_wins_in_time(left, right, delay)
  spec changed = right_wins_in_time(new_left, new_right, delay)
  claim found == changed

  stuns_and_pushes_change_no_frame(left, right, new_left, new_right, delay)
  distances.same_members_are_equal(found, changed)
}

// Unless both moves have a priority, it's a trade just when both strike on the earliest frame that
// has a contact.
pub proof fn no_priority_still_trades(left: Move, right: Move, delay: Delay, distance: Distance) {
  require distance < endless, left.priority is none or right.priority is none
  claim outcomes(left, right, delay).trade.has(distance) == any frame: Int {
    is_clear_before(left, right, delay, distance, frame)
      and left_strikes(left.pose_on(frame), right.pose_on(frame - delay), distance)
      and right_strikes(left.pose_on(frame), right.pose_on(frame - delay), distance)
  }
}

// Giving priorities to a pairing that lacks one changes only its trades, and those by the rule.
pub proof fn priorities_only_turn_trades_into_wins(
  left: Move,
  right: Move,
  new_left: Move,
  new_right: Move,
  delay: Delay,
  distance: Distance,
) {
  require distance < endless, left.priority is none or right.priority is none
  require is_same_but_for_priority(left, new_left), is_same_but_for_priority(right, new_right)

  spec found = outcomes(left, right, delay)
  spec changed = outcomes(new_left, new_right, delay)
  claim every outcome: Outcome {
    if not found.trade.has(distance) {
      changed.of(outcome).has(distance) == found.of(outcome).has(distance)
    }
  }

  claim if found.trade.has(distance) {
    changed.left.has(distance) == prevails(new_left, new_right, delay)
      and changed.right.has(distance) == prevails(new_right, new_left, -delay)
      and not changed.miss.has(distance)
  }

  prove every frame: Int {
    outcome_on(new_left, new_right, delay, distance, frame)
      == ruling(new_left, new_right, delay, outcome_on(left, right, delay, distance, frame))
  }
}

// Moves that both have a priority only trade if those are equal, and neither started first.
pub proof fn priorities_leave_one_trade(left: Move, right: Move, delay: Delay, distance: Distance) {
  require distance < endless, left.priority is not none, right.priority is not none
  claim if outcomes(left, right, delay).trade.has(distance) {
    left.priority == right.priority and delay == 0
  }
}
