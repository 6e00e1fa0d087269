import ./moves { Frame, Priority, Rect }
import ./samples { body, punch }

const idle = Frame { hurt: [body] }
const striking = Frame { hit: [Rect { x: 0, y: 50, w: 10, h: 10 }], hurt: [body] }

// The distances from which a jab that reaches 0-39 wins, for each frame that it has to wait for.
// `priorities` has the move's and then the jab's.
fn jab_openings(
  frames: [Frame],
  startup: Size,
  priorities: (Priority?, Priority?) = (none, none),
) -> (List<Text>, List<Text>) {
  found =
    Openings(Move("move", [body], frames, priorities.0), punch("jab", startup, 30, priorities.1))
  (found.unguarded.map(set => set.text()), found.guarded.map(set => set.text()))
}

test "a reply has to land before the move is over" {
  expect jab_openings([idle, idle, idle], 1).0 == ["0-39", "0-39", "-", "-"]
}

test "a reply may wait for the attacker to be vulnerable" {
  expect jab_openings([Frame {}, idle, Frame {}], 0).0 == ["0-39", "0-39", "-", "-"]
}

test "a trade isn't a win, but a strike that was guarded can't trade" {
  expect jab_openings([striking, striking], 0) == (["20-39", "20-39", "-"], ["0-39", "0-39", "-"])
}

test "a reply with the higher priority goes through a strike, unless it's a frame late" {
  expect jab_openings([striking, striking], 0, priorities: (5, 6)).0 == ["0-39", "0-39", "-"]
  expect jab_openings([striking, striking], 1, priorities: (5, 6)).0 == ["20-39", "-", "-"]
}

test "any other reply wins where it would with no priorities, even through a guarded strike" {
  priority: Priority? = each(none, some(4), some(5))
  expect jab_openings([striking, striking], 0, priorities: (5, priority))
    == jab_openings([striking, striking], 0)
}

test "the strike after the guarded one still hits the reply" {
  expect jab_openings([striking, idle, striking], 2).1 == ["20-39", "-", "-", "-"]
}
