// The outcome of two moves at every distance, for one timing.
//
// Frames are counted from the left move's first. The right move starts `delay` frames after it, or
// before it if that's negative.
import ./contact { Outcome, Run, frame_outcome }
import ./distances { Distance, Distances, Span, endless }
import ./moves { Move }

// The starting distances that give each outcome.
pub data Outcomes { left: Distances, right: Distances, trade: Distances, miss: Distances }

pub fn Outcomes.of(self, outcome: Outcome) -> read Distances {
  match outcome {
    :left => @left
    :right => @right
    :trade => @trade
    :miss => @miss
  }
}

// What one frame alone gives.
pub spec fn outcome_on(left: Move, right: Move, delay: Int, distance: Int, frame: Int) -> Outcome {
  frame_outcome(left.pose_on(frame), right.pose_on(frame - delay), distance)
}

// The rule of the game: the earliest contact decides, and with no contact at all it's a miss.
pub spec fn gives(left: Move, right: Move, delay: Int, distance: Int, outcome: Outcome) -> Bool {
  if outcome == :miss {
    every frame: Int { outcome_on(left, right, delay, distance, frame) == :miss }
  } else {
    any first: Int {
      outcome_on(left, right, delay, distance, first) == outcome
        and is_clear_before(left, right, delay, distance, first)
    }
  }
}

pub spec fn is_clear_before(left: Move, right: Move, delay: Int, distance: Int, end: Int) -> Bool {
  every frame: Int {
    if frame < end { outcome_on(left, right, delay, distance, frame) == :miss }
  }
}

pub proof fn only_one_outcome(
  left: Move,
  right: Move,
  delay: Int,
  distance: Int,
  a: Outcome,
  b: Outcome,
) {
  require gives(left, right, delay, distance, a), gives(left, right, delay, distance, b)
  claim a == b
}

// Plays the moves from one distance. Returns the outcome, and how far out it's sure to stay so.
fn play(left: Move, right: Move, delay: Int, distance: Distance) -> Run {
  require distance < endless
  claim result.until > distance
  claim every d in distance..result.until { gives(left, right, delay, d, result.outcome) }

  var until: Distance = endless
  for frame in min(0, delay)..max(left.poses.size, delay + right.poses.size) {
    invariant until > distance
    invariant every d in distance..until { is_clear_before(left, right, delay, d, frame) }

    run = contact.run_from(left.pose(frame), right.pose(frame - delay), distance)

    // Further out, an earlier frame may make contact, so each frame so far limits the run.
    until = min(until, run.until)
    if run.outcome != :miss { return Run { outcome: run.outcome, until } }
  }

  Run { outcome: :miss, until }
}

// Its time depends on the number of frames and boxes, and not on how large the distances are.
pub fn outcomes(left: Move, right: Move, delay: Int) -> Outcomes {
  claim every d in 0..endless {
    every outcome: Outcome {
      result.of(outcome).has(d) == gives(left, right, delay, d, outcome)
    }
  }

  // Every distance has exactly one outcome.
  claim every d in 0..endless {
    any outcome: Outcome { result.of(outcome).has(d) }
  }

  claim every d in 0..endless {
    every a: Outcome, b: Outcome {
      if result.of(a).has(d) and result.of(b).has(d) { a == b }
    }
  }

  var found = Outcomes {
    left: Distances(),
    right: Distances(),
    trade: Distances(),
    miss: Distances(),
  }

  var from: Distance = 0
  while from < endless {
    invariant every outcome: Outcome {
      every span in found.of(outcome).spans { span.until <= from }
    }

    invariant every d in 0..from {
      every outcome: Outcome {
        found.of(outcome).has(d) == gives(left, right, delay, d, outcome)
      }
    }

    invariant every d in 0..from {
      any outcome: Outcome { found.of(outcome).has(d) }
    }

    run = play(left, right, delay, from)
    span = Span { from, until: run.until }
    match run.outcome {
      :left => found.left.append(span)
      :right => found.right.append(span)
      :trade => found.trade.append(span)
      :miss => found.miss.append(span)
    }

    from = run.until
  }

  found
}
