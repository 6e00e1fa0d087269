// What a designer can rely on about answers.
part of answers

// An answer is a win on the chart, and hits the attacker in one of the move's own poses, in which
// they can't guard.
pub proof fn an_answer_cannot_be_guarded(move: Move, reply: Move, delay: Size, distance: Int) {
  require answers_at(move, reply, delay, distance)
  claim gives(move, reply, delay, distance, :right)
  claim any frame, pose in move.poses {
    right_strikes(pose, reply.pose_on(frame - delay), distance)
  }
}

// A move that can strike at all is named in one of the closing lines, unless some reply beats it.
pub proof fn no_strike_passes_unseen(move: Move, opponent: Fighter, reaction: Int) {
  require any pose in move.poses { not pose.hit.is_empty() }
  claim is_unjudged(move, opponent.stance)
    or is_unanswerable(move, opponent, reaction)
    or any reply in opponent.moves { works(move, reply, reaction) }
}
