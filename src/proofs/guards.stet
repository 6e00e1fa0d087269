// Shows that a move with no last guard is one that never lands.
part of guards

pub proof fn none_means_clear(move: Move, target: Pose, frame: Int, distance: Int) {
  claim (last_guard(move, target, frame, distance) is none)
    == is_clear_from(move, target, frame, distance)
  decreases move.poses.size - frame

  if frame < move.poses.size { none_means_clear(move, target, frame + 1, distance) }
}
