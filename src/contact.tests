import ./samples { body }

const standing = Pose { x: 0, y: 0, hit: [], hurt: [body] }
const punching = Pose { ..standing, hit: [Rect { x: 20, y: 50, w: 30, h: 10 }] }

test "a strike needs a shared pixel, so edges that touch miss" {
  expect strikes(punching, standing).text() == "11-59"
  expect strikes(standing, punching).is_empty()
}

test "a strike passes under or over a body that it only touches" {
  expect strikes(punching, Pose { ..standing, y: 59 }).text() == "11-59"
  expect strikes(punching, Pose { ..standing, y: 60 }).is_empty()
  expect strikes(Pose { ..punching, y: 29 }, standing).text() == "11-59"
  expect strikes(Pose { ..punching, y: 30 }, standing).is_empty()
}

test "either fighter's step forward closes the distance" {
  expect strikes(Pose { ..punching, x: 7 }, Pose { ..standing, x: 5 }).text() == "23-71"
}

test "boxes that strike don't clash with each other" {
  expect strikes(punching, punching).text() == "11-59"
}

test "a turned fighter's boxes and movement are mirrored about where they started" {
  passed = Pose { ..standing, x: 100 }
  expect strikes(Pose { ..punching, x: 7, is_turned: true }, passed).text() == "34-82"
  expect strikes(Pose { ..punching, x: 100 }, Pose { ..standing, x: 7, is_turned: true }).text()
    == "104-152"
}

test "the farthest box can be turned, though its mirror image is beyond the range of a file" {
  far = Rect { x: 1_000_000_000, y: 0, w: 1_000_000_000, h: 1 }
  passed = Pose { ..standing, x: 3_000_000_000 }
  expect strikes(Pose { ..standing, hit: [far], is_turned: true }, passed).text()
    == "999999991-2000000009"
}
