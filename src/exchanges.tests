import ./moves { Rect }
import ./samples { body }

const standing = Pose { x: 0, y: 0, hit: [], hurt: [body] }

fn punching(length: moves.Length) -> Pose {
  Pose { ..standing, hit: [Rect { x: 0, y: 50, w: length, h: 10 }] }
}

fn Exchange.texts(self) -> (Text, Text) { (@by_left.text(), @by_right.text()) }

test "both fighters can strike on one frame" {
  expect Exchange(punching(30), punching(50)).texts() == ("0-39", "0-59")
}

test "a fighter wins outright only where the other doesn't strike" {
  both = join([Exchange(standing, punching(10)), Exchange(punching(50), punching(30))])
  expect (both.left_wins().text(), both.right_wins().text()) == ("40-59", "0-19")
}

test "settling a tie changes only the distances from which both strike" {
  both = join([Exchange(standing, punching(10)), Exchange(punching(50), punching(30))])
  expect both.texts() == ("20-59", "0-39")
  expect both.settled(:left).texts() == ("20-59", "0-19")
  expect both.settled(:right).texts() == ("40-59", "0-39")
  expect both.settled(:trade) == both
}

test "a strike only counts where no earlier frame had a contact" {
  near = Exchange(punching(10), standing)
  middle = Exchange(standing, punching(30))
  far = Exchange(punching(50), punching(40))
  expect join([near, middle, far]).texts() == ("0-19, 40-59", "20-49")
  expect join([far, middle, near]) == far
  expect join([]).texts() == ("-", "-")
}
