// The distances from which a move hits an opponent who stands still.
import ./contact { left_strikes }
import ./distances { Distances, endless }
import ./moves { Move, Pose, Rect, standing }
import ./pairing

pub spec fn hits(move: Move, target: Pose, distance: Int) -> Bool {
  any frame in 0..move.poses.size { left_strikes(move.poses[frame], target, distance) }
}

// The move misses from some distance, though it hits from both a nearer and a farther one.
pub spec fn has_gap(move: Move, stance: [Rect]) -> Bool {
  target = standing(stance, 0)
  any d in 0..endless {
    not hits(move, target, d)
      and (any near in 0..d { hits(move, target, near) })
      and (any far in d + 1..endless { hits(move, target, far) })
  }
}

// `stance` is the opponent's.
pub fn reach(move: Move, stance: [Rect]) -> Distances {
  claim every d in 0..endless { result.has(d) == hits(move, standing(stance, 0), d) }

  idle = Move("idle", stance, [])
  pairing.outcomes(move, idle, 0).left
}
