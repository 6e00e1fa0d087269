// The outcome of two moves at every distance, for one timing.
//
// Frames are counted from the left move's first. If the delay is negative, the right move is first.
import ./contact { Outcome, frame_outcome, left_strikes, right_strikes }
import ./distances { Distance, Distances, endless }
import ./exchanges { Exchange, first_contact }
import ./moves { Move, Pose }
import ./priorities { is_same_but_for_priority, prevails, tiebreak }

// How many frames after the left move the right one starts. No move is longer than this range.
pub type Delay = Int where -(1 << 56) <= it <= 1 << 56

// The starting distances that give each outcome.
pub data Outcomes { left: Distances, right: Distances, trade: Distances, miss: Distances }

pub fn Outcomes.of(self, outcome: Outcome) -> read Distances {
  match outcome {
    :left => @left
    :right => @right
    :trade => @trade
    :miss => @miss
  }
}

// What a contact comes to, once the priorities have had their say.
pub spec fn ruling(left: Move, right: Move, delay: Int, contact: Outcome) -> Outcome {
  if contact != :trade { return contact }
  if prevails(left, right, delay) { return :left }
  if prevails(right, left, -delay) { :right } else { :trade }
}

// What one frame alone gives.
pub spec fn outcome_on(left: Move, right: Move, delay: Int, distance: Int, frame: Int) -> Outcome {
  contact = frame_outcome(left.pose_on(frame), right.pose_on(frame - delay), distance)
  ruling(left, right, delay, contact)
}

// The rule of the game: the earliest contact decides, and with no contact at all it's a miss.
pub spec fn gives(left: Move, right: Move, delay: Int, distance: Int, outcome: Outcome) -> Bool {
  if outcome == :miss {
    every frame: Int { outcome_on(left, right, delay, distance, frame) == :miss }
  } else {
    any first: Int {
      outcome_on(left, right, delay, distance, first) == outcome
        and is_clear_before(left, right, delay, distance, first)
    }
  }
}

// The earliest contact comes before the frame `end`, and has this outcome.
pub spec fn gives_before(
  left: Move,
  right: Move,
  delay: Int,
  distance: Int,
  outcome: Outcome,
  end: Int,
) -> Bool {
  any first: Int {
    first < end
      and outcome_on(left, right, delay, distance, first) == outcome
      and is_clear_before(left, right, delay, distance, first)
  }
}

pub spec fn is_clear_before(left: Move, right: Move, delay: Int, distance: Int, end: Int) -> Bool {
  every frame: Int {
    if frame < end { outcome_on(left, right, delay, distance, frame) == :miss }
  }
}

pub proof fn only_one_outcome(
  left: Move,
  right: Move,
  delay: Int,
  distance: Int,
  a: Outcome,
  b: Outcome,
) {
  require gives(left, right, delay, distance, a), gives(left, right, delay, distance, b)
  claim a == b
}

// The sets stop at `endless`. Nothing can land from there on, so an interval such as "105+" is true
// of every distance, and only a miss is ever open-ended.
pub proof fn far_apart_is_a_miss(left: Move, right: Move, delay: Int, distance: Int) {
  require distance >= endless - 1
  claim gives(left, right, delay, distance, :miss)
}

// Plays the frames before `end` once, from every distance at the same time.
fn play(left: Move, right: Move, delay: Delay, end: Int) -> Exchange {
  proved require end >= 0
  claim every d in 0..endless {
    if result.outcome_at(d) == :miss {
      is_clear_before(left, right, delay, d, end)
    } else {
      gives_before(left, right, delay, d, result.outcome_at(d), end)
    }
  }

  var played = List<Exchange>()
  for frame in min(0, delay)..end {
    invariant every d in 0..endless {
      if first_contact(played, d) == :miss {
        is_clear_before(left, right, delay, d, frame)
      } else {
        gives_before(
          left,
          right,
          delay,
          d,
          ruling(left, right, delay, first_contact(played, d)),
          frame,
        )
      }
    }

    left_pose = left.pose(frame)
    right_pose = right.pose(frame - delay)
    if left_pose.hit.is_empty() and right_pose.hit.is_empty() { continue }
    played.push(Exchange(left_pose, right_pose))
  }

  exchanges.join(played).settled(tiebreak(left, right, delay))
}

// Its time depends on the number of frames and boxes, and not on how large the distances are.
pub fn outcomes(left: Move, right: Move, delay: Delay) -> Outcomes {
  claim terminates
  claim never panics
  claim every d in 0..endless {
    every outcome: Outcome {
      result.of(outcome).has(d) == gives(left, right, delay, d, outcome)
    }
  }

  // Every distance has exactly one outcome.
  claim every d in 0..endless {
    any outcome: Outcome { result.of(outcome).has(d) }
  }

  claim every d in 0..endless {
    every a: Outcome, b: Outcome {
      if result.of(a).has(d) and result.of(b).has(d) { a == b }
    }
  }

  first = play(left, right, delay, end: max(left.poses.size, delay + right.poses.size))
  Outcomes {
    left: first.left_wins(),
    right: first.right_wins(),
    trade: first.by_left.intersection(first.by_right),
    miss: first.by_left.union(first.by_right).complement(),
  }
}

// Returns the distances from which the right move wins before the left one is over.
pub fn right_wins_in_time(left: Move, right: Move, delay: Delay) -> Distances {
  claim every d in 0..endless {
    result.has(d) == gives_before(left, right, delay, d, :right, left.poses.size)
  }

  play(left, right, delay, end: left.poses.size).right_wins()
}

// The same outcome, once the fighters have changed sides.
pub spec fn swapped(outcome: Outcome) -> Outcome {
  match outcome {
    :left => :right
    :right => :left
    :trade => :trade
    :miss => :miss
  }
}

proof fn frames_are_mirrored(left: Move, right: Move, delay: Delay, distance: Int, end: Int) {
  require is_clear_before(left, right, delay, distance, end)
  claim is_clear_before(right, left, -delay, distance, end - delay)
  claim outcome_on(right, left, -delay, distance, end - delay)
    == swapped(outcome_on(left, right, delay, distance, end))
}

proof fn outcome_is_mirrored(
  left: Move,
  right: Move,
  delay: Delay,
  distance: Int,
  outcome: Outcome,
) {
  require gives(left, right, delay, distance, outcome)
  claim gives(right, left, -delay, distance, swapped(outcome))

  if outcome != :miss {
    prove every first: Int {
      if outcome_on(left, right, delay, distance, first) == outcome
          and is_clear_before(left, right, delay, distance, first) {
        gives(right, left, -delay, distance, swapped(outcome))
      }
    } by {
      frames_are_mirrored(left, right, delay, distance, first)
    }
  }
}

pub proof fn rule_is_mirrored(left: Move, right: Move, delay: Delay, distance: Int) {
  claim every outcome: Outcome {
    gives(left, right, delay, distance, outcome)
      == gives(right, left, -delay, distance, swapped(outcome))
  } by {
    if gives(left, right, delay, distance, outcome) {
      outcome_is_mirrored(left, right, delay, distance, outcome)
    }
  }
}

// Swapping the fighters and mirroring the stage swaps the winner and changes nothing else.
pub proof fn swapping_swaps_the_winner(
  left: Move,
  right: Move,
  delay: Delay,
  distance: Distance,
  outcome: Outcome,
) {
  require distance < endless
  claim outcomes(left, right, delay).of(outcome).has(distance)
    == outcomes(right, left, -delay).of(swapped(outcome)).has(distance)

  rule_is_mirrored(left, right, delay, distance)
}

// The intervals themselves are the same, and not just the distances in them.
pub proof fn swapping_changes_nothing_else(left: Move, right: Move, delay: Delay) {
  spec found = outcomes(left, right, delay)
  spec mirrored = outcomes(right, left, -delay)
  claim mirrored.left == found.right and mirrored.right == found.left
  claim mirrored.trade == found.trade and mirrored.miss == found.miss

  prove every outcome: Outcome { found.of(outcome) == mirrored.of(swapped(outcome)) } by {
    prove every d in 0..endless {
      found.of(outcome).has(d) == mirrored.of(swapped(outcome)).has(d)
    } by {
      swapping_swaps_the_winner(left, right, delay, d, outcome)
    }

    distances.same_members_are_equal(found.of(outcome), mirrored.of(swapped(outcome)))
  }
}

// Whoever loses or trades was struck on a frame that had something to be struck. That covers a
// fighter who's invulnerable on only some frames, since those have nothing.
pub proof fn only_the_vulnerable_are_struck(
  left: Move,
  right: Move,
  delay: Delay,
  distance: Distance,
) {
  require distance < endless

  spec found = outcomes(left, right, delay)
  claim if found.left.has(distance) or found.trade.has(distance) {
    any frame: Int {
      is_clear_before(left, right, delay, distance, frame)
        and left_strikes(left.pose_on(frame), right.pose_on(frame - delay), distance)
        and not right.pose_on(frame - delay).hurt.is_empty()
    }
  }

  claim if found.right.has(distance) or found.trade.has(distance) {
    any frame: Int {
      is_clear_before(left, right, delay, distance, frame)
        and right_strikes(left.pose_on(frame), right.pose_on(frame - delay), distance)
        and not left.pose_on(frame).hurt.is_empty()
    }
  }
}

// A fighter who's invulnerable whenever the other strikes can't lose, or even trade.
pub proof fn invulnerable_is_never_struck(
  left: Move,
  right: Move,
  delay: Delay,
  distance: Distance,
) {
  require distance < endless
  require every frame in 0..left.poses.size {
    left.poses[frame].hit.is_empty() or right.pose_on(frame - delay).hurt.is_empty()
  }

  claim not outcomes(left, right, delay).left.has(distance)
  claim not outcomes(left, right, delay).trade.has(distance)
}

// The two moves differ in nothing but their stuns and pushes.
pub spec fn is_same_but_for_guarding(a: Move, b: Move) -> Bool {
  a.priority == b.priority and every frame: Int {
    Pose { ..a.pose_on(frame), stun: 0, push: 0 } == Pose { ..b.pose_on(frame), stun: 0, push: 0 }
  }
}

// Charts and reaches are made of these outcomes.
pub proof fn stuns_and_pushes_change_no_outcome(
  left: Move,
  right: Move,
  new_left: Move,
  new_right: Move,
  delay: Delay,
) {
  require is_same_but_for_guarding(left, new_left), is_same_but_for_guarding(right, new_right)

  spec found = outcomes(left, right, delay)
  spec changed = outcomes(new_left, new_right, delay)
  claim every outcome: Outcome { found.of(outcome) == changed.of(outcome) } by {
    prove every d: Int, frame: Int {
      outcome_on(left, right, delay, d, frame) == outcome_on(new_left, new_right, delay, d, frame)
    }

    distances.same_members_are_equal(found.of(outcome), changed.of(outcome))
  }
}

// Answers are made of these wins.
pub proof fn stuns_and_pushes_change_no_win_in_time(
  left: Move,
  right: Move,
  new_left: Move,
  new_right: Move,
  delay: Delay,
) {
  require is_same_but_for_guarding(left, new_left), is_same_but_for_guarding(right, new_right)
  require left.poses.size == new_left.poses.size

  spec found = right_wins_in_time(left, right, delay)
  spec changed = right_wins_in_time(new_left, new_right, delay)
  claim found == changed

  prove every d: Int, frame: Int {
    outcome_on(left, right, delay, d, frame) == outcome_on(new_left, new_right, delay, d, frame)
  }

  distances.same_members_are_equal(found, changed)
}

// Unless both moves have a priority, it's a trade just when both strike on the earliest frame that
// has a contact.
pub proof fn no_priority_still_trades(left: Move, right: Move, delay: Delay, distance: Distance) {
  require distance < endless, left.priority is none or right.priority is none
  claim outcomes(left, right, delay).trade.has(distance) == any frame: Int {
    is_clear_before(left, right, delay, distance, frame)
      and left_strikes(left.pose_on(frame), right.pose_on(frame - delay), distance)
      and right_strikes(left.pose_on(frame), right.pose_on(frame - delay), distance)
  }
}

// Compares a pairing that lacks a priority with the same one under any priorities.
pub proof fn priorities_only_turn_trades_into_wins(
  left: Move,
  right: Move,
  new_left: Move,
  new_right: Move,
  delay: Delay,
  distance: Distance,
) {
  require distance < endless, left.priority is none or right.priority is none
  require is_same_but_for_priority(left, new_left), is_same_but_for_priority(right, new_right)

  spec found = outcomes(left, right, delay)
  spec changed = outcomes(new_left, new_right, delay)
  claim every outcome: Outcome {
    if not found.trade.has(distance) {
      changed.of(outcome).has(distance) == found.of(outcome).has(distance)
    }
  }

  claim if found.trade.has(distance) {
    changed.left.has(distance) == prevails(new_left, new_right, delay)
      and changed.right.has(distance) == prevails(new_right, new_left, -delay)
      and not changed.miss.has(distance)
  }

  prove every frame: Int {
    outcome_on(new_left, new_right, delay, distance, frame)
      == ruling(new_left, new_right, delay, outcome_on(left, right, delay, distance, frame))
  }
}

// Moves that both have a priority only trade if those are equal, and neither started first.
pub proof fn priorities_leave_one_trade(left: Move, right: Move, delay: Delay, distance: Distance) {
  require distance < endless, left.priority is not none, right.priority is not none
  claim if outcomes(left, right, delay).trade.has(distance) {
    left.priority == right.priority and delay == 0
  }
}
