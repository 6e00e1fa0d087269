// Shows that a move's rows say whether it's safe on guard.
part of summaries

proof fn rows_show_safety(rows: [Row], move: Move, opponent: Fighter, reaction: Int) {
  require every d in 0..endless { rows.count(row => row.span.from <= d < row.span.until) == 1 }
  require every row in rows {
    every d in row.span.from..row.span.until { row.cost.is_exact(move, opponent, reaction, d) }
  }

  claim shows_safe(rows) == is_safe(move, opponent, reaction)

  target = standing(opponent.stance, 0)
  prove every row in rows {
    every d in row.span.from..row.span.until {
      says_the_same(row.cost, move, opponent, reaction, d)
    }
  } by {
    guards.guarded_just_in_reach(move, target, d)
  }
}

spec fn shows_safe(rows: [Row]) -> Bool {
  (any row in rows { row.cost.advantage is not none }) and every row in rows {
    row.cost.advantage is none or not row.cost.punished_by.has(true)
  }
}

spec fn says_the_same(
  cost: Cost,
  move: Move,
  opponent: Fighter,
  reaction: Int,
  distance: Int,
) -> Bool {
  (cost.advantage is not none) == hits(move, standing(opponent.stance, 0), distance)
    and cost.punished_by.has(true)
      == any reply in opponent.moves { punishes(move, reply, reaction, distance) }
}
