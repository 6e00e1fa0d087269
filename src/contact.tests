const body = Rect { x: -10, y: 0, w: 20, h: 80 }
const standing = Pose { x: 0, y: 0, hit: [], hurt: [body] }
const punching = Pose { ..standing, hit: [Rect { x: 20, y: 50, w: 30, h: 10 }] }

test "a strike needs a shared pixel, so edges that touch miss" {
  expect run_from(punching, standing, 0) == Run { outcome: :miss, until: 11 }
  expect run_from(punching, standing, 11) == Run { outcome: :left, until: 60 }
  expect run_from(punching, standing, 60) == Run { outcome: :miss, until: endless }
}

test "a strike passes under or over a body that it only touches" {
  expect run_from(punching, Pose { ..standing, y: 59 }, 30).outcome == :left
  expect run_from(punching, Pose { ..standing, y: 60 }, 30).outcome == :miss
  expect run_from(Pose { ..punching, y: 29 }, standing, 30).outcome == :left
  expect run_from(Pose { ..punching, y: 30 }, standing, 30).outcome == :miss
}

test "either fighter's step forward closes the distance" {
  expect run_from(Pose { ..standing, x: 5 }, Pose { ..punching, x: 7 }, 30)
    == Run { outcome: :right, until: 72 }
}

test "two strikes trade, but boxes that strike don't clash with each other" {
  expect run_from(punching, punching, 59).outcome == :trade
  expect run_from(punching, punching, 60).outcome == :miss
}
