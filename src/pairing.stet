// The outcome of two moves at every distance, for one timing.
//
// Frames are counted from the left move's first. If the delay is negative, the right move is first.
part promises/pairing, proofs/pairing

import ./contact { Outcome, frame_outcome, left_strikes, right_strikes }
import ./distances { Distance, Distances, endless }
import ./exchanges { Exchange, first_contact }
import ./moves { Move, Pose }
import ./priorities { is_same_but_for_priority, prevails, tiebreak }

// How many frames after the left move the right one starts. No move is longer than this range.
pub type Delay = Int where -(1 << 56) <= it <= 1 << 56

// The starting distances that give each outcome.
pub data Outcomes { left: Distances, right: Distances, trade: Distances, miss: Distances }

pub fn Outcomes.of(self, outcome: Outcome) -> read Distances {
  match outcome {
    :left => @left
    :right => @right
    :trade => @trade
    :miss => @miss
  }
}

// What a contact comes to, once the priorities have had their say.
pub spec fn ruling(left: Move, right: Move, delay: Int, contact: Outcome) -> Outcome {
  if contact != :trade { return contact }
  if prevails(left, right, delay) { return :left }
  if prevails(right, left, -delay) { :right } else { :trade }
}

// What one frame alone gives.
pub spec fn outcome_on(left: Move, right: Move, delay: Int, distance: Int, frame: Int) -> Outcome {
  contact = frame_outcome(left.pose_on(frame), right.pose_on(frame - delay), distance)
  ruling(left, right, delay, contact)
}

// The rule of the game: the earliest contact decides, and with no contact at all it's a miss.
pub spec fn gives(left: Move, right: Move, delay: Int, distance: Int, outcome: Outcome) -> Bool {
  if outcome == :miss {
    every frame: Int { outcome_on(left, right, delay, distance, frame) == :miss }
  } else {
    any first: Int {
      outcome_on(left, right, delay, distance, first) == outcome
        and is_clear_before(left, right, delay, distance, first)
    }
  }
}

// The earliest contact comes before the frame `end`, and has this outcome.
pub spec fn gives_before(
  left: Move,
  right: Move,
  delay: Int,
  distance: Int,
  outcome: Outcome,
  end: Int,
) -> Bool {
  any first: Int {
    first < end
      and outcome_on(left, right, delay, distance, first) == outcome
      and is_clear_before(left, right, delay, distance, first)
  }
}

pub spec fn is_clear_before(left: Move, right: Move, delay: Int, distance: Int, end: Int) -> Bool {
  every frame: Int {
    if frame < end { outcome_on(left, right, delay, distance, frame) == :miss }
  }
}

// Plays the frames before `end` once, from every distance at the same time.
fn play(left: Move, right: Move, delay: Delay, end: Int) -> Exchange {
  proved require end >= 0
  claim every d in 0..endless {
    if result.outcome_at(d) == :miss {
      is_clear_before(left, right, delay, d, end)
    } else {
      gives_before(left, right, delay, d, result.outcome_at(d), end)
    }
  }

  var played = List<Exchange>()
  for frame in min(0, delay)..end {
    invariant every d in 0..endless {
      if first_contact(played, d) == :miss {
        is_clear_before(left, right, delay, d, frame)
      } else {
        gives_before(
          left,
          right,
          delay,
          d,
          ruling(left, right, delay, first_contact(played, d)),
          frame,
        )
      }
    }

    left_pose = left.pose(frame)
    right_pose = right.pose(frame - delay)
    if left_pose.hit.is_empty() and right_pose.hit.is_empty() { continue }
    played.push(Exchange(left_pose, right_pose))
  }

  exchanges.join(played).settled(tiebreak(left, right, delay))
}

// Its time depends on the number of frames and boxes, and not on how large the distances are.
pub fn outcomes(left: Move, right: Move, delay: Delay) -> Outcomes {
  claim terminates
  claim never panics
  claim every d in 0..endless {
    every outcome: Outcome {
      result.of(outcome).has(d) == gives(left, right, delay, d, outcome)
    }
  }

  // Every distance has exactly one outcome.
  claim every d in 0..endless {
    any outcome: Outcome { result.of(outcome).has(d) }
  }

  claim every d in 0..endless {
    every a: Outcome, b: Outcome {
      if result.of(a).has(d) and result.of(b).has(d) { a == b }
    }
  }

  first = play(left, right, delay, end: max(left.poses.size, delay + right.poses.size))
  Outcomes {
    left: first.left_wins(),
    right: first.right_wins(),
    trade: first.by_left.intersection(first.by_right),
    miss: first.by_left.union(first.by_right).complement(),
  }
}

// Returns the distances from which the right move wins before the left one is over.
pub fn right_wins_in_time(left: Move, right: Move, delay: Delay) -> Distances {
  claim every d in 0..endless {
    result.has(d) == gives_before(left, right, delay, d, :right, left.poses.size)
  }

  play(left, right, delay, end: left.poses.size).right_wins()
}
