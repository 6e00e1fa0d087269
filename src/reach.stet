// The distances from which a move hits an opponent who stands still.
import ./contact { left_strikes }
import ./distances { Distances, endless }
import ./moves { Move, Pose, Rect, standing }
import ./pairing

pub spec fn hits(move: Move, target: Pose, distance: Int) -> Bool {
  any frame in 0..move.poses.size { left_strikes(move.poses[frame], target, distance) }
}

// `stance` is the opponent's.
pub fn reach(move: Move, stance: [Rect]) -> Distances {
  claim every d in 0..endless { result.has(d) == hits(move, standing(stance, 0), d) }

  idle = Move("idle", stance, [])
  found = pairing.outcomes(move, idle, 0)
  prove every d in 0..endless { found.left.has(d) == hits(move, standing(stance, 0), d) } by {
    prove every frame in 0..move.poses.size {
      (pairing.outcome_on(move, idle, 0, d, frame) == :left)
        == left_strikes(move.poses[frame], standing(stance, 0), d)
    }

    prove not found.of(:right).has(d) and not found.of(:trade).has(d)
    prove found.of(:left).has(d) != found.of(:miss).has(d)
  }

  found.left
}
