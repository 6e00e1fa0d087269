const body = Rect { x: -10, y: 0, w: 20, h: 80 }
const standing = Pose { x: 0, y: 0, hit: [], hurt: [body] }
const punching = Pose { ..standing, hit: [Rect { x: 20, y: 50, w: 30, h: 10 }] }

test "a strike needs a shared pixel, so edges that touch miss" {
  expect strikes(punching, standing).text() == "11-59"
  expect strikes(standing, punching).is_empty()
}

test "a strike passes under or over a body that it only touches" {
  expect strikes(punching, Pose { ..standing, y: 59 }).text() == "11-59"
  expect strikes(punching, Pose { ..standing, y: 60 }).is_empty()
  expect strikes(Pose { ..punching, y: 29 }, standing).text() == "11-59"
  expect strikes(Pose { ..punching, y: 30 }, standing).is_empty()
}

test "either fighter's step forward closes the distance" {
  expect strikes(Pose { ..punching, x: 7 }, Pose { ..standing, x: 5 }).text() == "23-71"
}

test "boxes that strike don't clash with each other" {
  expect strikes(punching, punching).text() == "11-59"
}
