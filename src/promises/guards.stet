// What a designer can rely on about guarding.
part of guards

// Nothing pushes the opponent before the first strike that lands, so a move is guarded at just the
// distances in its reach.
pub proof fn guarded_just_in_reach(move: Move, target: Pose, distance: Int) {
  claim (last_guard(move, target, 0, distance) is not none) == hits(move, target, distance)

  none_means_clear(move, target, 0, distance)
}

// A priority changes no reach or advantage, since both follow from the move's last guard.
pub proof fn priority_changes_no_guard(a: Move, b: Move, target: Pose, frame: Int, distance: Int) {
  require is_same_but_for_priority(a, b)
  claim last_guard(a, target, frame, distance) == last_guard(b, target, frame, distance)
  decreases a.poses.size - frame

  if frame < a.poses.size {
    pose = a.pose_on(frame)
    if left_strikes(pose, target, distance) {
      priority_changes_no_guard(a, b, target, end_of_strike(a, frame), distance + pose.push)
    } else {
      priority_changes_no_guard(a, b, target, frame + 1, distance)
    }
  }
}

// No strike lands at this distance, from this frame on.
pub spec fn is_clear_from(move: Move, target: Pose, first: Int, distance: Int) -> Bool {
  every frame in first..move.poses.size { not left_strikes(move.pose_on(frame), target, distance) }
}

// An opponent who's called free is never hit while they stand and wait.
pub proof fn nothing_lands_after_the_last_guard(
  move: Move,
  target: Pose,
  frame: Int,
  distance: Int,
) {
  claim if last_guard(move, target, frame, distance) is some(last) {
    is_clear_from(move, target, end_of_strike(move, last.frame), last.distance)
  }

  decreases move.poses.size - frame

  if frame < move.poses.size {
    pose = move.pose_on(frame)
    if left_strikes(pose, target, distance) {
      none_means_clear(move, target, end_of_strike(move, frame), distance + pose.push)
      nothing_lands_after_the_last_guard(
        move,
        target,
        end_of_strike(move, frame),
        distance + pose.push,
      )
    } else {
      nothing_lands_after_the_last_guard(move, target, frame + 1, distance)
    }
  }
}
