import ./moves { Frame, Move, Rect }
import ./samples { body, fighter }

// Strikes twice, and the second box starts `apart` pixels beyond the end of the first.
fn double(name: Str, apart: samples.Step) -> Move {
  near = Rect { x: 0, y: 0, w: 5, h: 5 }
  Move(name, [body], [Frame { hit: [near] }, Frame { hit: [Rect { ..near, x: 24 + apart }] }])
}

test "the moves with a gap are listed in the file's order, even for a gap of one pixel" {
  moves = fighter([double("wide", 3), double("joined", 0), double("narrow", 1)])
  expect reach_report(moves, moves).lines().last_items(6) == [
    "move    reach        gaps",
    "wide    0-14, 18-41  15-17",
    "joined  0-38         -",
    "narrow  0-14, 16-39  15",
    "",
    "Moves with a gap: wide, narrow",
  ]
}

test "a move with a comma in its name doesn't read as two other moves" {
  singles = fighter([double("1", 1), double("2", 1), double("1, 2", 0)])
  expect reach_report(singles, singles).ends_with("\nMoves with a gap: 1, 2\n")
  string = fighter([double("1", 0), double("2", 0), double("1, 2", 1)])
  expect reach_report(string, string).ends_with("\nMoves with a gap: \"1, 2\"\n")
}
