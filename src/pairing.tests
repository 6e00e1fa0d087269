import tasks
import ./moves { Frame, Rect }
import ./samples { Level, TinyMove, TinyRect, body, model, out_of_reach, punch }

type TinyDelay = Int where -7 <= it <= 7

fn Outcomes.summary(self) -> Text {
  Outcome.all.map(outcome => "{outcome.name} {@of(outcome).text()}").join(" | ")
}

test "a quick move wins up close, and a long one further out" {
  jab = punch("jab", 2, 30)
  kick = punch("kick", 5, 60)
  expect outcomes(jab, kick, 0).summary() == "left 0-39 | right 40-69 | trade - | miss 70+"
  expect outcomes(jab, kick, -3).summary() == "left - | right 40-69 | trade 0-39 | miss 70+"
  expect outcomes(jab, kick, -4).summary() == "left - | right 0-69 | trade - | miss 70+"
}

test "an invulnerable frame turns a trade into a win" {
  fist = Rect { x: 0, y: 50, w: 20, h: 10 }
  reversal = Move("reversal", [body], [Frame { hit: [fist], hurt: [body], invulnerable: true }])
  expect outcomes(reversal, punch("jab", 0, 30), 0).summary()
    == "left 0-29 | right - | trade - | miss 30+"
}

test "priority wins a trade, but is no help to a strike that's a frame late or falls short" {
  jab = punch("jab", 2, 30, priority: 100)
  kick = punch("kick", 5, 60, priority: 0)
  expect outcomes(jab, kick, -3).summary() == "left 0-39 | right 40-69 | trade - | miss 70+"
  expect outcomes(jab, kick, -4).summary() == "left - | right 0-69 | trade - | miss 70+"
}

test "a move still trades with itself if both start on the same frame" {
  jab = punch("jab", 2, 30, priority: 5)
  expect outcomes(jab, jab, 0).summary() == "left - | right - | trade 0-39 | miss 40+"
}

test "priorities only turn trades into wins" (left: TinyMove, right: TinyMove, delay: TinyDelay) {
  found = outcomes(left.move(), right.move(), delay)
  plain = outcomes(
    TinyMove { ..left, priority: none }.move(),
    TinyMove { ..right, priority: none }.move(),
    delay,
  )

  expect found.left.difference(plain.trade) == plain.left
  expect found.right.difference(plain.trade) == plain.right
  expect found.trade.difference(plain.trade).is_empty()
  expect found.miss == plain.miss
  if left.priority is none or right.priority is none { expect found == plain }
}

test "a billion pixels take no longer than ten" {
  expect outcomes(punch("beam", 0, 1_000_000_000), punch("jab", 0, 30), 0).summary()
    == "left 40-1000000009 | right - | trade 0-39 | miss 1000000010+"
}

test "each distance has the one outcome that playing it pixel by pixel gives" (
  left: TinyMove,
  right: TinyMove,
  delay: TinyDelay,
) {
  found = outcomes(left.move(), right.move(), delay)
  for distance in 0..=out_of_reach {
    listed = Outcome.all.filter(outcome => found.of(outcome).stretch_from(distance).holds)
    expect listed.map(outcome => outcome.name) == [model(left, right, delay, distance)]
  }
}

test "swapping the fighters swaps the winner" (left: TinyMove, right: TinyMove, delay: TinyDelay) {
  found = outcomes(left.move(), right.move(), delay)
  expect outcomes(right.move(), left.move(), -delay)
    == Outcomes { ..found, left: found.right, right: found.left }
}

// A stride that's longer than the boxes leaves a gap after every strike.
type Stride = Int where -60 <= it <= 60
data Travel { boxes: (TinyRect, TinyRect?), stride: Stride, rest: Level }

// Strikes again and again as it travels, with `rest` frames between strikes.
fn Travel.move(self) -> Move {
  hit = samples.rects((@boxes.0, @boxes.1))
  Move("long", [body], List.filled_by(20_000, at => {
    Frame { hit: if at % (@rest + 1) == 0 { hit } else { [] }, hurt: [body], forward: @stride }
  }))
}

// The limit is far above what this needs, and far below what the square of the frames would.
test "one timing of two long moves is quick, however they travel" (
  left: Travel,
  right: Travel,
  delay: TinyDelay,
) {
  (found, mirrored) = tasks.isolated(limits: tasks.Limits { cpu: :total(5s) }, () => {
    (outcomes(left.move(), right.move(), delay), outcomes(right.move(), left.move(), -delay))
  })

  expect mirrored == Outcomes { ..found, left: found.right, right: found.left }
}
