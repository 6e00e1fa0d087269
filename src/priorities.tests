import ./moves { Priority }
import ./samples { punch }

fn jab(priority: Priority?) -> Move { punch("jab", 0, 30, priority) }

test "the higher priority wins, whoever started first" {
  (high, low) = each((1, 0), (100, 99))
  delay = each(-1, 0, 1)
  expect tiebreak(jab(Priority(high)), jab(Priority(low)), delay) == :left
  expect tiebreak(jab(Priority(low)), jab(Priority(high)), delay) == :right
}

test "between equal priorities the first to start wins, and moves that start together trade" {
  move = jab(Priority(each(0, 100)))
  expect [-1, 0, 1].map(delay => tiebreak(move, move, delay)) == [:right, :trade, :left]
}

test "a move with no priority trades with any other" (priority: Priority?, delay: Int) {
  expect tiebreak(jab(none), jab(priority), delay) == :trade
  expect tiebreak(jab(priority), jab(none), delay) == :trade
}
