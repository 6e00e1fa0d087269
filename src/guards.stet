// What a move does to an opponent who stands and guards.
//
// Frames are counted from the move's first. A distance is from the attacker's starting point to the
// opponent, so it grows with each push.
part promises/guards, proofs/guards

import ./contact { left_strikes, strikes }
import ./distances { Distances, endless }
import ./moves { Move, Pose }
import ./priorities { is_same_but_for_priority }
import ./reach { hits }

// A strike is an unbroken run of frames that have striking boxes. This is the first frame, from
// `frame` on, that has none.
pub spec fn end_of_strike(move: Move, frame: Int) -> Int {
  claim frame <= result <= max(frame, move.poses.size)
  claim move.pose_on(result).hit.is_empty()
  claim every each in frame..result { not move.pose_on(each).hit.is_empty() }
  decreases move.poses.size - frame

  if move.pose_on(frame).hit.is_empty() { frame } else { end_of_strike(move, frame + 1) }
}

pub fn strike_end(move: Move, frame: Size) -> Size {
  claim result == end_of_strike(move, frame)

  var end: Size = frame
  while end < move.poses.size and not move.poses[end].hit.is_empty() { end += 1 }

  end
}

// The frame on which a strike is guarded, and the distance at which its push leaves the opponent.
pub spec data Guard { frame: Int, distance: Int }

// The last strike that's guarded from this frame on. Each is guarded on the first frame on which it
// lands, and the rest of it is skipped.
pub spec fn last_guard(move: Move, target: Pose, frame: Int, distance: Int) -> Guard? {
  decreases move.poses.size - frame

  if frame >= move.poses.size { return none }
  pose = move.pose_on(frame)
  if not left_strikes(pose, target, distance) {
    return last_guard(move, target, frame + 1, distance)
  }

  last_guard(move, target, end_of_strike(move, frame), distance + pose.push)
    else Guard { frame, distance: distance + pose.push }
}

// If this frame may find the opponent at some distance, so may the next that could strike them.
pub spec fn is_followed(sets: [Distances], move: Move, target: Pose, frame: Int) -> Bool {
  pose = move.pose_on(frame)
  0 <= frame < move.poses.size and sets.size == move.poses.size + 1 and every d in 0..endless {
    if sets[frame].has(d) {
      if left_strikes(pose, target, d) {
        sets[end_of_strike(move, frame)].has(d + pose.push)
      } else {
        sets[frame + 1].has(d)
      }
    }
  }
}

// Returns, for each frame and for the end of the move, the distances at which the opponent may be,
// unless they've already guarded that frame's strike.
pub fn whereabouts(move: Move, target: Pose) -> List<Distances> {
  claim result.size == move.poses.size + 1
  claim every d in 0..endless { result[0].has(d) }
  claim every frame in 0..move.poses.size { is_followed(result, move, target, frame) }

  var sets = List.filled(move.poses.size + 1, Distances())
  sets[0] = Distances.at_least(0)
  for frame, pose in move.poses {
    invariant every done in 0..frame { is_followed(sets, move, target, done) }

    landed = strikes(pose, target).intersection(sets[frame])
    sets[frame + 1] = sets[frame + 1].union(sets[frame].difference(landed))
    end = strike_end(move, frame)
    sets[end] = sets[end].union(landed.shifted(pose.push))
  }

  sets
}
