// The distances from which a move hits an opponent who stands still.
import ./contact { left_strikes }
import ./distances { Distances, endless }
import ./moves { Move, Pose, Rect, standing }
import ./pairing

pub spec fn hits(move: Move, target: Pose, distance: Int) -> Bool {
  any frame in 0..move.poses.size { left_strikes(move.poses[frame], target, distance) }
}

// `stance` is the opponent's.
pub fn reach(move: Move, stance: [Rect]) -> Distances {
  claim every d in 0..endless { result.has(d) == hits(move, standing(stance, 0), d) }

  idle = Move("idle", stance, [])
  pairing.outcomes(move, idle, 0).left
}
