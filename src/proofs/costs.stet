// What the rows say while they're being worked out, and why that's the rule once they're finished.
part of costs

spec fn has_cost(rows: [Row], distance: Int, cost: Cost) -> Bool {
  any row in rows {
    row.span.from <= distance < row.span.until and row.cost == cost
  }
}

// On this frame, the move strikes an opponent who stands at this distance.
spec fn Matchup.strikes_stance(self, frame: Int, distance: Int) -> Bool {
  left_strikes(@move.pose_on(frame), standing(@opponent.stance, 0), distance)
}

// What `punishes` says, if this is the last guard, and the frames before a reply aren't played.
spec fn can_punish(move: Move, reply: Move, reaction: Int, guard: Guard?, distance: Int) -> Bool {
  last = guard else return can_win(move, reply, 0, reaction, distance)
  earliest = max(free_after(move, last), reaction)
  can_win(move, reply, end_of_strike(move, last.frame), earliest, last.distance)
}

spec fn Matchup.is_cost(self, cost: Cost, guard: Guard?, distance: Int) -> Bool {
  cost.has_advantage_of(@move, guard)
    and cost.punished_by.size == @opponent.moves.size
    and every i, reply in @opponent.moves {
      cost.punished_by[i] == can_punish(@move, reply, @reaction, guard, distance)
    }
}

// It's the cost against an opponent who's at this distance on this frame, and has guarded nothing.
spec fn Matchup.is_cost_from(self, cost: Cost, frame: Int, distance: Int) -> Bool {
  @is_cost(cost, last_guard(@move, standing(@opponent.stance, 0), frame, distance), distance)
}

spec fn Matchup.is_right_at(self, rows: [Row], frame: Int, distance: Int) -> Bool {
  every row in rows {
    if row.span.from <= distance < row.span.until { @is_cost_from(row.cost, frame, distance) }
  }
}

spec fn Matchup.is_right_in(self, rows: [Row], frame: Int, distances: Distances) -> Bool {
  runs_to(rows, endless) and every d in 0..endless {
    if distances.has(d) { @is_right_at(rows, frame, d) }
  }
}

// The rows that `step_back` reads for this distance are right.
spec fn Matchup.is_ready(
  self,
  frame: Int,
  landed: Distances,
  next: [Row],
  after: [Row],
  distance: Int,
) -> Bool {
  if @strikes_stance(frame, distance) {
    pushed = distance + @move.pose_on(frame).push
    landed.has(distance) and @is_right_at(after, end_of_strike(@move, frame), pushed)
  } else {
    @is_right_at(next, frame + 1, distance)
  }
}

proof fn one_row_each(rows: [Row], until: Int, distance: Int) {
  require runs_to(rows, until), distance >= 0
  claim rows.count(row => row.span.from <= distance < row.span.until)
    == if distance < until { 1 } else { 0 }

  if rows.last() is some(last) {
    one_row_each(rows[..rows.size - 1], last.span.from, distance)
  }
}

// Nothing lands on an opponent who's free and waits, so those frames needn't be played.
proof fn waiting_changes_nothing(matchup: Matchup, cost: Cost, distance: Int) {
  require matchup.is_cost_from(cost, 0, distance)
  claim cost.is_exact(matchup.move, matchup.opponent, matchup.reaction, distance)

  prove every reply in matchup.opponent.moves {
    can_punish(
      matchup.move,
      reply,
      matchup.reaction,
      last_guard(matchup.move, reply.before, 0, distance),
      distance,
    ) == punishes(matchup.move, reply, matchup.reaction, distance)
  } by {
    can_punish_is_the_rule(matchup.move, reply, matchup.reaction, distance)
  }
}

proof fn can_punish_is_the_rule(move: Move, reply: Move, reaction: Int, distance: Int) {
  claim can_punish(move, reply, reaction, last_guard(move, reply.before, 0, distance), distance)
    == punishes(move, reply, reaction, distance)

  if last_guard(move, reply.before, 0, distance) is some(last) {
    guards.nothing_lands_after_the_last_guard(move, reply.before, 0, distance)
  } else {
    guards.none_means_clear(move, reply.before, 0, distance)
  }
}

// A move's rows say whether it's safe on guard.
pub proof fn rows_decide_safety(rows: [Row], move: Move, opponent: Fighter, reaction: Int) {
  require every d in 0..endless { rows.count(row => row.span.from <= d < row.span.until) == 1 }
  require every row in rows {
    every d in row.span.from..row.span.until { row.cost.is_exact(move, opponent, reaction, d) }
  }

  claim (has_guarded_row(rows) and not has_punished_guard(rows))
    == is_safe_on_guard(move, opponent, reaction)

  target = standing(opponent.stance, 0)
  prove every row in rows {
    every d in row.span.from..row.span.until {
      says_the_same(row.cost, move, opponent, reaction, d)
    }
  } by {
    guards.guarded_just_in_reach(move, target, d)
  }
}

spec fn says_the_same(
  cost: Cost,
  move: Move,
  opponent: Fighter,
  reaction: Int,
  distance: Int,
) -> Bool {
  (cost.advantage is not none) == hits(move, standing(opponent.stance, 0), distance)
    and cost.punished_by.has(true)
      == any reply in opponent.moves { punishes(move, reply, reaction, distance) }
}
