import ./samples { body }

const fist = Rect { x: 10, y: 50, w: 30, h: 10 }

test "movement adds up, and the fighter ends on the ground where it took them" {
  hop = Move(
    "hop",
    [body],
    [Frame { forward: 5, up: 9 }, Frame { forward: -2, up: 3, hit: [fist] }],
  )
  expect hop.pose(-1) == Pose { x: 0, y: 0, hit: [], hurt: [body] }
  expect hop.pose(0) == Pose { x: 5, y: 9, hit: [], hurt: [] }
  expect hop.pose(1) == Pose { x: 3, y: 12, hit: [fist], hurt: [] }
  expect hop.pose(2) == Pose { x: 3, y: 0, hit: [], hurt: [body] }
}

test "an invulnerable frame can strike, but has nothing to be struck" {
  frame = Frame { hit: [fist], hurt: [body], invulnerable: true }
  expect Move("uppercut", [body], [frame]).pose(0) == Pose { x: 0, y: 0, hit: [fist], hurt: [] }
}
