// What a guarded or missed move costs, at every starting distance: who is free first, and which
// replies punish it.
part promises/costs, proofs/costs

import ./contact { left_strikes, strikes }
import ./distances { Distance, Distances, Span, endless }
import ./fighters { Fighter, Reaction }
import ./guards { Guard, end_of_strike, last_guard, strike_end }
import ./moves { Move, standing }
import ./openings { Openings, can_win, wins }
import ./priorities { is_same_but_for_priority }
import ./reach { hits }

pub data Cost {
  advantage: Int?,          // how many frames sooner the attacker is free, or none for a miss
  punished_by: List<Bool>,  // for each of the opponent's moves, whether it punishes
}

pub data Row { span: Span, cost: Cost }

// The frame on which the opponent is free after guarding.
pub spec fn free_after(move: Move, guard: Guard) -> Int {
  guard.frame + move.pose_on(guard.frame).stun + 1
}

// The reply wins with some start on which the opponent is free, and has had time to react.
pub spec fn punishes(move: Move, reply: Move, reaction: Int, distance: Int) -> Bool {
  if last_guard(move, reply.before, 0, distance) is some(last) {
    any start in max(free_after(move, last), reaction)..move.poses.size {
      wins(move, reply, end_of_strike(move, last.frame), start, last.distance)
    }
  } else {
    any start in reaction..move.poses.size { wins(move, reply, 0, start, distance) }
  }
}

// The move is guarded at some distance, and no reply punishes it at any where it's guarded.
pub spec fn is_safe_on_guard(move: Move, opponent: Fighter, reaction: Int) -> Bool {
  target = standing(opponent.stance, 0)
  (any d in 0..endless { hits(move, target, d) }) and every d in 0..endless {
    if hits(move, target, d) {
      every reply in opponent.moves { not punishes(move, reply, reaction, d) }
    }
  }
}

pub spec fn Cost.has_advantage_of(self, move: Move, guard: Guard?) -> Bool {
  last = guard else return @advantage is none
  @advantage is some(frames) and frames == free_after(move, last) - move.poses.size
}

pub spec fn Cost.is_exact(
  self,
  move: Move,
  opponent: Fighter,
  reaction: Int,
  distance: Int,
) -> Bool {
  @has_advantage_of(move, last_guard(move, standing(opponent.stance, 0), 0, distance))
    and @punished_by.size == opponent.moves.size
    and every i, reply in opponent.moves {
      @punished_by[i] == punishes(move, reply, reaction, distance)
    }
}

// The rows run from 0 up to `until`, and a new one begins just where the cost changes.
pub spec fn runs_to(rows: [Row], until: Int) -> Bool {
  if rows.size == 0 { return until == 0 }
  rows[0].span.from == 0
    and rows[rows.size - 1].span.until == until
    and (every j in 0..rows.size {
      every i in 0..j { rows[i].span.until <= rows[j].span.from }
    })
    and every i in 1..rows.size {
      rows[i - 1].span.until == rows[i].span.from and rows[i - 1].cost != rows[i].cost
    }
}

fn append(edit rows: List<Row>, take row: Row) {
  proved require runs_to(rows, row.span.from)
  claim runs_to(rows, old row.span.until)
  claim every each in rows {
    every d in each.span.from..each.span.until {
      if d < old row.span.from {
        has_cost(old rows, d, each.cost)
      } else {
        each.cost == old row.cost
      }
    }
  }

  if rows.last() is some(last) and last.cost == row.cost {
    rows[rows.size - 1].span = Span { from: last.span.from, until: row.span.until }
  } else {
    rows.push(row)
  }
}

// The cost at one distance, which stays the same up to, but not including, `until`.
data Piece { cost: Cost, until: Distance }

fn piece_at(rows: [Row], distance: Distance) -> Piece {
  proved require runs_to(rows, endless), distance < endless
  claim result.until > distance
  claim every d in distance..result.until { has_cost(rows, d, result.cost) }

  row = rows[rows.partition_point(each => each.span.until <= distance)]
  Piece { cost: row.cost, until: row.span.until }
}

// One move against all of an opponent's replies.
type Matchup {
  move: read Move,
  opponent: read Fighter,
  reaction: Reaction,
  openings: List<Openings>,
}
  claim @openings.size == @opponent.moves.size
  claim every i in 0..@openings.size { @openings[i].is_right_from(@move, @opponent.moves[i], 0) }

// The cost if the last strike to land does so on the frame `guarded`, or if none lands. The
// distance is where that leaves the opponent.
fn Matchup.final_cost(self, guarded: Size?, distance: Distance) -> Piece {
  proved require distance < endless
  proved require if guarded is some(frame) { frame < @move.poses.size }
  claim result.until > distance
  claim every d in distance..result.until {
    if guarded is some(frame) {
      @is_cost(result.cost, Guard { frame, distance: d }, d)
    } else {
      @is_cost(result.cost, none, d)
    }
  }

  var free = 0, live = 0, advantage: Int? = none
  if guarded is some(frame) {
    free = frame + @move.poses[frame].stun + 1
    live = strike_end(@move, frame)
    advantage = free - @move.poses.size
  }

  earliest = min(max(free, @reaction), @move.poses.size)
  var punished_by = List<Bool>(), until: Distance = endless
  for at, reply in @openings {
    invariant punished_by.size == at and until > distance
    invariant every i in 0..at {
      every d in distance..until {
        punished_by[i] == can_win(@move, @opponent.moves[i], live, earliest, d)
      }
    }

    stretch = reply.from(earliest, live).stretch_from(distance)
    punished_by.push(stretch.holds)
    until = min(until, stretch.until)
  }

  Piece { cost: Cost { advantage, punished_by }, until }
}

fn Matchup.miss_rows(self) -> List<Row> {
  claim runs_to(result, endless)
  claim every row in result {
    every d in row.span.from..row.span.until { @is_cost(row.cost, none, d) }
  }

  var rows = List<Row>(), from: Distance = 0
  while from < endless {
    Piece { cost, until } = @final_cost(none, from)
    append(edit rows, Row { span: Span { from, until }, cost })
    from = until
  }

  rows
}

// The cost of being guarded on this frame. `after` has the rows from the end of this strike on.
fn Matchup.guarded_cost(self, frame: Size, after: [Row], distance: Distance) -> Piece {
  proved require frame < @move.poses.size, @strikes_stance(frame, distance), runs_to(after, endless)
  claim result.until > distance
  claim every d in distance..result.until {
    end = end_of_strike(@move, frame)
    if @strikes_stance(frame, d) and @is_right_at(after, end, d + @move.poses[frame].push) {
      @is_cost_from(result.cost, frame, d)
    }
  }

  push = @move.poses[frame].push
  later = piece_at(after, distance + push)
  if later.cost.advantage is not none { return Piece { ..later, until: later.until - push } }
  own = @final_cost(frame, distance + push)
  Piece { ..own, until: min(own.until, later.until) - push }
}

// Returns the rows from this frame on. `landed` is where it's guarded, and `next` has the rows from
// the next frame on.
fn Matchup.step_back(self, frame: Size, landed: Distances, next: [Row], after: [Row]) -> List<Row> {
  proved require frame < @move.poses.size, runs_to(next, endless), runs_to(after, endless)
  proved require every d in 0..endless {
    if landed.has(d) { @strikes_stance(frame, d) }
  }

  claim runs_to(result, endless)
  claim every row in result {
    every d in row.span.from..row.span.until {
      if @is_ready(frame, landed, next, after, d) { @is_cost_from(row.cost, frame, d) }
    }
  }

  var rows = List<Row>(), from: Distance = 0
  while from < endless {
    invariant every row in rows {
      every d in row.span.from..row.span.until {
        if @is_ready(frame, landed, next, after, d) { @is_cost_from(row.cost, frame, d) }
      }
    }

    stretch = landed.stretch_from(from)
    piece = if stretch.holds { @guarded_cost(frame, after, from) } else { piece_at(next, from) }
    until = min(piece.until, stretch.until)
    append(edit rows, Row { span: Span { from, until }, cost: piece.cost })
    from = until
  }

  rows
}

// Each strike can double the number of ways in which a move is guarded, so following them all could
// take a step for each pixel. This works back from the last frame instead, with rows by where the
// opponent is by then. It skips the places that they can't be in, whose rows could double too.
pub fn rows(move: Move, opponent: Fighter, reaction: Reaction) -> List<Row> {
  claim terminates
  claim never panics
  claim runs_to(result, endless)
  claim every row in result {
    every d in row.span.from..row.span.until { row.cost.is_exact(move, opponent, reaction, d) }
  }

  // Every starting distance is in exactly one row.
  claim every d in 0..endless {
    result.count(row => row.span.from <= d < row.span.until) == 1
  } by {
    one_row_each(result, endless, d)
  }

  // A move is guarded at just the distances in its reach.
  claim every row in result {
    every d in row.span.from..row.span.until {
      (row.cost.advantage is not none) == hits(move, standing(opponent.stance, 0), d)
    }
  }

  // A move that leaves the attacker free no later than the opponent is never shown as punished.
  claim every row in result {
    if row.cost.advantage is some(frames) and frames >= 0 { not row.cost.punished_by.has(true) }
  } by {
    prove row.cost.is_exact(move, opponent, reaction, row.span.from)
  }

  openings = opponent.moves.map(reply => Openings(move, reply))
  matchup = Matchup { move, opponent, reaction, openings }
  target = standing(opponent.stance, 0)
  possible = guards.whereabouts(move, target)
  var found = matchup.miss_rows(), after = copy found
  for frame, pose in reverse move.poses {
    invariant matchup.is_right_in(found, frame, possible[frame])
    invariant if not move.pose_on(frame).hit.is_empty() {
      end = end_of_strike(move, frame)
      matchup.is_right_in(after, end, possible[end])
    }

    if pose.hit.is_empty() { continue }
    if move.pose(frame + 1).hit.is_empty() { after = copy found }
    landed = strikes(pose, target).intersection(possible[frame])
    if not landed.is_empty() { found = matchup.step_back(frame, landed, found, after) }
  }

  prove every row in found {
    every d in row.span.from..row.span.until {
      row.cost.is_exact(move, opponent, reaction, d)
        and (row.cost.advantage is not none) == hits(move, target, d)
    }
  } by {
    waiting_changes_nothing(matchup, row.cost, d)
    guards.guarded_just_in_reach(move, target, d)
  }

  found
}

pub spec fn has_guarded_row(rows: [Row]) -> Bool {
  any row in rows { row.cost.advantage is not none }
}

pub spec fn has_punished_guard(rows: [Row]) -> Bool {
  any row in rows {
    row.cost.advantage is not none and row.cost.punished_by.has(true)
  }
}

// Says whether the move that has these rows is safe on guard.
pub fn is_guarded_and_unpunished(rows: [Row]) -> Bool {
  claim result == (has_guarded_row(rows) and not has_punished_guard(rows))

  rows.any(row => row.cost.advantage is not none)
    and rows.all(row => row.cost.advantage is none or not row.cost.punished_by.has(true))
}
