import ./moves { Frame }
import ./samples { TinyMove, body, model, out_of_reach, punch }

test "a dash that outruns its own box leaves gaps" {
  frame = Frame { forward: 31, hit: [Rect { x: 0, y: 0, w: 11, h: 10 }] }
  found = reach(Move("dash", [body], [frame, frame, frame]), [body])
  expect found.text() == "22-51, 53-82, 84-113"
  expect found.gaps().text() == "52, 83"
}

test "a high punch has no reach against a short opponent" {
  expect reach(punch("jab", 2, 30), [Rect { ..body, h: 50 }]).is_empty()
}

test "the reach is where the model hits an opponent with no move" (
  move: TinyMove,
  other: TinyMove,
) {
  idle = TinyMove { ..other, frames: [] }
  found = reach(move.move(), idle.move().before.hurt)
  for distance in 0..=out_of_reach {
    expect found.stretch_from(distance).holds == (model(move, idle, 0, distance) == "left")
  }
}
