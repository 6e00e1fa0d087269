// What a guarded or missed move costs, at every starting distance: who is free first, and which
// replies punish it.
import ./answers { Reaction }
import ./contact { strikes }
import ./distances { Distance, Distances, Span, endless }
import ./fighters { Fighter }
import ./guards { Guard, end_of_strike, last_guard, strike_end }
import ./moves { Move, standing }
import ./openings { Openings, can_win, wins }
import ./reach { hits }

pub data Cost {
  advantage: Int?,          // how many frames sooner the attacker is free, or none for a miss
  punished_by: List<Bool>,  // for each of the opponent's moves, whether it punishes
}

pub data Row { span: Span, cost: Cost }

// The frame on which the opponent is free after guarding.
pub spec fn free_after(move: Move, guard: Guard) -> Int {
  guard.frame + move.pose_on(guard.frame).stun + 1
}

// The reply wins with some start on which the opponent is free, and has had time to react. `guard`
// is the last strike that they guarded, and is none for a miss.
pub spec fn punishes(move: Move, reply: Move, reaction: Int, guard: Guard?, distance: Int) -> Bool {
  last = guard
    else return any start in reaction..move.poses.size { wins(move, reply, 0, start, distance) }
  any start in max(free_after(move, last), reaction)..move.poses.size {
    wins(move, reply, end_of_strike(move, last.frame), start, last.distance)
  }
}

pub spec fn Cost.is_for(
  self,
  move: Move,
  replies: [Move],
  reaction: Int,
  guard: Guard?,
  distance: Int,
) -> Bool {
  @punished_by.size == replies.size
    and (every i, reply in replies {
      @punished_by[i] == punishes(move, reply, reaction, guard, distance)
    })
    and if guard is some(last) {
      @advantage is some(frames) and frames == free_after(move, last) - move.poses.size
    } else {
      @advantage is none
    }
}

// The rows run from 0 up to `until`, and a new one begins just where the cost changes.
pub spec fn runs_to(rows: [Row], until: Int) -> Bool {
  if rows.size == 0 { return until == 0 }
  rows[0].span.from == 0
    and rows[rows.size - 1].span.until == until
    and (every j in 0..rows.size {
      every i in 0..j { rows[i].span.until <= rows[j].span.from }
    })
    and every i in 1..rows.size {
      rows[i - 1].span.until == rows[i].span.from and rows[i - 1].cost != rows[i].cost
    }
}

fn append(edit rows: List<Row>, take row: Row) {
  if rows.last() is some(last) and last.cost == row.cost {
    rows[rows.size - 1].span = Span { from: last.span.from, until: row.span.until }
  } else {
    rows.push(row)
  }
}

// The cost at one distance, which stays the same up to, but not including, `until`.
data Piece { cost: Cost, until: Distance }

fn piece_at(rows: [Row], distance: Distance) -> Piece {
  row = rows[rows.partition_point(each => each.span.until <= distance)]
  Piece { cost: row.cost, until: row.span.until }
}

// One move against all of an opponent's replies.
type Matchup {
  move: read Move,
  opponent: read Fighter,
  reaction: Reaction,
  openings: List<Openings>,
}

// The cost if the last strike to land does so on the frame `guarded`, or if none lands. The
// distance is where that leaves the opponent.
fn Matchup.final_cost(self, guarded: Size?, distance: Distance) -> Piece {
  var free = 0, live = 0, advantage: Int? = none
  if guarded is some(frame) {
    free = frame + @move.poses[frame].stun + 1
    live = strike_end(@move, frame)
    advantage = free - @move.poses.size
  }

  earliest = min(max(free, @reaction), @move.poses.size)
  var punished_by = List<Bool>(), until: Distance = endless
  for reply in @openings {
    stretch = reply.from(earliest, live).stretch_from(distance)
    punished_by.push(stretch.holds)
    until = min(until, stretch.until)
  }

  Piece { cost: Cost { advantage, punished_by }, until }
}

fn Matchup.miss_rows(self) -> List<Row> {
  var rows = List<Row>(), from: Distance = 0
  while from < endless {
    Piece { cost, until } = @final_cost(none, from)
    append(edit rows, Row { span: Span { from, until }, cost })
    from = until
  }

  rows
}

// The cost of being guarded on this frame. `after` has the rows from the end of this strike on.
fn Matchup.guarded_cost(self, frame: Size, after: [Row], distance: Distance) -> Piece {
  push = @move.poses[frame].push
  later = piece_at(after, distance + push)
  if later.cost.advantage is not none { return Piece { ..later, until: later.until - push } }
  own = @final_cost(frame, distance + push)
  Piece { ..own, until: min(own.until, later.until) - push }
}

// Returns the rows from this frame on, given where it's guarded, and the rows from the next frame
// on.
fn Matchup.step_back(self, frame: Size, landed: Distances, next: [Row], after: [Row]) -> List<Row> {
  var rows = List<Row>(), from: Distance = 0
  while from < endless {
    stretch = landed.stretch_from(from)
    piece = if stretch.holds { @guarded_cost(frame, after, from) } else { piece_at(next, from) }
    until = min(piece.until, stretch.until)
    append(edit rows, Row { span: Span { from, until }, cost: piece.cost })
    from = until
  }

  rows
}

// Each strike can double the number of ways in which a move is guarded, so following them all could
// take a step for each pixel. This works back from the last frame instead, with rows by where the
// opponent is by then. It skips the places that they can't be in, whose rows could double too.
pub fn rows(move: Move, opponent: Fighter, reaction: Reaction) -> List<Row> {
  openings = opponent.moves.map(reply => Openings(move, reply))
  matchup = Matchup { move, opponent, reaction, openings }
  target = standing(opponent.stance, 0)
  possible = guards.whereabouts(move, target)
  var found = matchup.miss_rows(), after = copy found
  for frame, pose in reverse move.poses {
    if pose.hit.is_empty() { continue }
    if move.pose(frame + 1).hit.is_empty() { after = copy found }
    landed = strikes(pose, target).intersection(possible[frame])
    if not landed.is_empty() { found = matchup.step_back(frame, landed, found, after) }
  }

  found
}
