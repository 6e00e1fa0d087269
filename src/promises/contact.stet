// What a designer can rely on about a single frame.
part of contact

// Says whether one of the pose's boxes covers a pixel, at `x` and `y` from where its fighter
// started. Turning around swaps the pixels 0 and -1, and so on outward.
pub spec fn covers(pose: Pose, boxes: [Rect], x: Int, y: Int) -> Bool {
  ahead = if pose.is_turned { -1 - x } else { x }
  any box in boxes {
    0 <= ahead - pose.x - box.x < box.w and 0 <= y - pose.y - box.y < box.h
  }
}

// The arithmetic on edges in contact.stet gives README.md's rule, which is about pixels. The left
// fighter's pixel `x` is the right one's pixel `distance - 1 - x`.
pub proof fn a_strike_is_a_shared_pixel(left: Pose, right: Pose, distance: Distance) {
  claim left_strikes(left, right, distance) == any x: Int, y: Int {
    covers(left, left.hit, x, y) and covers(right, right.hurt, distance - 1 - x, y)
  }

  prove every hit in left.hit {
    every hurt in right.hurt {
      a = on_left(left, hit)
      b = on_right(right, hurt, distance)
      x = max(a.left, b.left)
      y = max(a.bottom, b.bottom)
      if share_a_pixel(a, b) {
        covers(left, left.hit, x, y) and covers(right, right.hurt, distance - 1 - x, y)
      }
    }
  }
}

// In a mirror, the right fighter's strike is the left one's.
pub proof fn strikes_are_mirrored(left: Pose, right: Pose, distance: Int) {
  claim right_strikes(left, right, distance) == left_strikes(right, left, distance)
}
