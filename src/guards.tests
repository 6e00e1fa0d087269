import ./moves { Frame, Push, Rect, standing }
import ./samples { body }

fn striking(length: moves.Length, push: Push) -> Frame {
  Frame { hit: [Rect { x: 0, y: 50, w: length, h: 10 }], push }
}

fn traced(frames: [Frame]) -> List<Text> {
  whereabouts(Move("string", [body], frames), standing([body], 0)).map(set => set.text())
}

test "a strike lasts until a frame has no striking box, or the move ends" {
  move = Move("string", [body], [striking(10, 0), striking(20, 0), Frame {}, striking(10, 0)])
  expect List.filled_by(5, frame => Int(strike_end(move, frame))) == [2, 2, 2, 4, 4]
}

test "a strike pushes once, by the push of the first frame on which it lands" {
  expect traced([striking(10, 5), striking(20, 100)]) == ["0+", "20+", "5-24, 30+"]
}

test "a later strike has to land where the earlier ones left the opponent" {
  expect traced([striking(10, 15), Frame {}, striking(10, 15)]) == ["0+", "15+", "15+", "20+"]
}
