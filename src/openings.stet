// When, and from where, one reply hits an attacker before their move is over.
//
// Frames are counted from the move's first. The move's boxes are harmless before the frame `live`,
// since the opponent has already guarded them.
part promises/openings

import ./contact { left_strikes, right_strikes }
import ./distances { Distances, endless }
import ./exchanges { Exchange, first_contact }
import ./guards { end_of_strike, strike_end }
import ./moves { Move, Pose }
import ./pairing { gives, is_clear_before, ruling }
import ./priorities { prevails, tiebreak }

// The opponent turns around to start a reply if the attacker is then past them. Level isn't past.
pub spec fn turns(move: Move, start: Int, distance: Int) -> Bool {
  move.pose_on(start).x > distance
}

// The opponent faces the usual way until their reply starts, and then keeps the facing that it has.
pub spec fn replier_on(move: Move, reply: Move, start: Int, distance: Int, frame: Int) -> Pose {
  is_turned = frame >= start and turns(move, start, distance)
  Pose { ..reply.pose_on(frame - start), is_turned }
}

pub spec fn move_strikes(move: Move, reply: Move, start: Int, distance: Int, frame: Int) -> Bool {
  left_strikes(move.pose_on(frame), replier_on(move, reply, start, distance, frame), distance)
}

pub spec fn reply_strikes(move: Move, reply: Move, start: Int, distance: Int, frame: Int) -> Bool {
  right_strikes(move.pose_on(frame), replier_on(move, reply, start, distance, frame), distance)
}

// The reply is struck on this frame, and doesn't go through that strike by its priority.
pub spec fn is_stopped(move: Move, reply: Move, start: Int, distance: Int, frame: Int) -> Bool {
  move_strikes(move, reply, start, distance, frame)
    and not (reply_strikes(move, reply, start, distance, frame) and prevails(reply, move, -start))
}

// The reply lands before the move is over, and isn't stopped on that frame or an earlier one.
pub spec fn wins(move: Move, reply: Move, live: Int, start: Int, distance: Int) -> Bool {
  wins_before(move, reply, live, start, distance, move.poses.size)
}

pub spec fn wins_before(
  move: Move,
  reply: Move,
  live: Int,
  start: Int,
  distance: Int,
  end: Int,
) -> Bool {
  any hit in start..end {
    reply_strikes(move, reply, start, distance, hit)
      and every frame in live..hit + 1 { not is_stopped(move, reply, start, distance, frame) }
  }
}

// Returns the distances from which the reply wins, if it starts on `start` and faces this way. The
// result only counts at the distances from which it really does face this way.
fn wins_with_facing(
  move: Move,
  reply: Move,
  live: Size,
  start: Size,
  is_turned: Bool,
) -> Distances {
  proved require start <= live, start < move.poses.size
  claim every d in 0..endless {
    if turns(move, start, d) == is_turned { result.has(d) == wins(move, reply, live, start, d) }
  }

  var played = List<Exchange>()
  for frame in start..min(move.poses.size, start + reply.poses.size) {
    invariant every d in 0..endless {
      if turns(move, start, d) == is_turned {
        (ruling(move, reply, start, first_contact(played, d)) == :right)
          == wins_before(move, reply, live, start, d, frame)
      }
    }

    invariant every d in 0..endless {
      if turns(move, start, d) == is_turned
          and ruling(move, reply, start, first_contact(played, d)) != :right {
        (first_contact(played, d) != :miss)
          == any earlier in live..frame { is_stopped(move, reply, start, d, earlier) }
      }
    }

    attacker = move.pose(frame)
    replier = reply.pose(frame - start)
    if frame >= live and not attacker.hit.is_empty() {
      played.push(Exchange(attacker, Pose { ..replier, is_turned }))
    } else if not replier.hit.is_empty() {
      played.push(Exchange(Pose { ..attacker, hit: [] }, Pose { ..replier, is_turned }))
    }
  }

  exchanges.join(played).settled(tiebreak(move, reply, start)).right_wins()
}

// Returns the distances from which the reply wins, if it starts on `start`. It turns at just the
// distances that the attacker has passed, so one play for each facing covers them all.
fn wins_with_start(move: Move, reply: Move, live: Size, start: Size) -> Distances {
  proved require start <= live, start < move.poses.size
  claim every d in 0..endless { result.has(d) == wins(move, reply, live, start, d) }

  unturned = wins_with_facing(move, reply, live, start, is_turned: false)
  advance = move.poses[start].x
  if advance <= 0 { return unturned }
  turned = wins_with_facing(move, reply, live, start, is_turned: true)
  not_passed = Distances.at_least(advance)
  unturned.intersection(not_passed).union(turned.difference(not_passed))
}

// No strike is under way that the opponent has guarded, so the move's boxes are live at once.
fn wins_unguarded(move: Move, reply: Move, start: Size) -> Distances {
  proved require start < move.poses.size

  wins_with_start(move, reply, live: start, start: start)
}

// The opponent has guarded the strike that's under way, so the move is harmless until that ends.
fn wins_guarded(move: Move, reply: Move, start: Size) -> Distances {
  proved require start < move.poses.size

  wins_with_start(move, reply, live: strike_end(move, start), start: start)
}

// The reply wins with some start from `earliest` on. Only the frames from that start on are played.
pub spec fn can_win(move: Move, reply: Move, live: Int, earliest: Int, distance: Int) -> Bool {
  any start in earliest..move.poses.size { wins(move, reply, max(live, start), start, distance) }
}

// For each frame, the distances from which the reply wins if it may start then or later. There are
// two lists, since the opponent may be free before the strike that they guarded is over.
pub data Openings {
  unguarded: List<Distances>,  // if every strike from that frame on can hit the reply
  guarded: List<Distances>,    // if a strike that's under way on that frame is harmless
}

pub spec fn Openings.is_right_from(self, move: Move, reply: Move, first: Int) -> Bool {
  @unguarded.size == move.poses.size + 1
    and @guarded.size == move.poses.size + 1
    and every earliest in max(first, 0)..move.poses.size + 1 {
      every d in 0..endless {
        @unguarded[earliest].has(d) == can_win(move, reply, 0, earliest, d)
          and @guarded[earliest].has(d)
            == can_win(move, reply, end_of_strike(move, earliest), earliest, d)
      }
    }
}

// Each start is played at most once for each list and facing, however many frames the move can be
// guarded on.
pub fn Openings.new(move: Move, reply: Move) -> Openings {
  claim result.is_right_from(move, reply, 0)

  never_wins = List.filled(move.poses.size + 1, Distances())
  var found = Openings { unguarded: never_wins, guarded: never_wins }
  for start in reverse 0..move.poses.size {
    invariant found.is_right_from(move, reply, start)

    found.unguarded[start] = found.unguarded[start + 1].union(wins_unguarded(move, reply, start))
    found.guarded[start] = if move.poses[start].hit.is_empty() {
      copy found.unguarded[start]
    } else {
      found.guarded[start + 1].union(wins_guarded(move, reply, start))
    }
  }

  found
}

// Returns the distances from which the reply wins, if it may start on `earliest` or later.
pub fn Openings.from(self, earliest: Size, live: Size) -> read Distances {
  if earliest < live { @guarded[earliest] } else { @unguarded[earliest] }
}
