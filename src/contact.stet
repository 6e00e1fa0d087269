// Who strikes whom on a single frame.
//
// The left fighter starts at 0 and faces right. The right one starts at the distance and faces
// left. A pose that's turned faces the other way.
part promises/contact

import ./distances { Distance, Distances, Span, Stretch, endless }
import ./moves { Pose, Rect }

// Which fighter wins.
pub type Outcome = left | right | trade | miss

// A box as it stands on the stage.
pub spec data Placed { left: Int, right: Int, bottom: Int, top: Int }

pub spec fn on_left(pose: Pose, box: Rect) -> Placed {
  x = pose.x + box.x
  y = pose.y + box.y
  if pose.is_turned {
    return Placed { left: -x - box.w, right: -x, bottom: y, top: y + box.h }
  }

  Placed { left: x, right: x + box.w, bottom: y, top: y + box.h }
}

pub spec fn on_right(pose: Pose, box: Rect, distance: Int) -> Placed {
  placed = on_left(pose, box)
  Placed { ..placed, left: distance - placed.right, right: distance - placed.left }
}

// Boxes whose edges only touch share no pixel.
pub spec fn share_a_pixel(a: Placed, b: Placed) -> Bool {
  a.left < b.right and b.left < a.right and a.bottom < b.top and b.bottom < a.top
}

pub spec fn left_strikes(left: Pose, right: Pose, distance: Int) -> Bool {
  any hit in left.hit {
    any hurt in right.hurt {
      share_a_pixel(on_left(left, hit), on_right(right, hurt, distance))
    }
  }
}

pub spec fn right_strikes(left: Pose, right: Pose, distance: Int) -> Bool {
  any hit in right.hit {
    any hurt in left.hurt {
      share_a_pixel(on_right(right, hit, distance), on_left(left, hurt))
    }
  }
}

pub spec fn frame_outcome(left: Pose, right: Pose, distance: Int) -> Outcome {
  if left_strikes(left, right, distance) {
    if right_strikes(left, right, distance) { :trade } else { :left }
  } else {
    if right_strikes(left, right, distance) { :right } else { :miss }
  }
}

// The edge of a box that's farthest back, along the way that its fighter faced at the start.
fn back_edge(pose: Pose, box: Rect) -> Int {
  if pose.is_turned { -(pose.x + box.x + box.w) } else { pose.x + box.x }
}

// Says whether the attacker strikes from this distance, and how far out that's sure to stay so.
fn strike_from(attacker: Pose, defender: Pose, distance: Distance) -> Stretch {
  require distance < endless
  claim result.until > distance
  claim every d in distance..result.until { left_strikes(attacker, defender, d) == result.holds }

  var until: Distance = endless
  for hit in attacker.hit {
    for hurt in defender.hurt {
      rise = attacker.y + hit.y - defender.y - hurt.y
      if rise >= hurt.h or -rise >= hit.h { continue }

      // The boxes have passed each other at `behind`, and only touch at `apart`.
      behind = back_edge(attacker, hit) + back_edge(defender, hurt)
      apart = behind + hit.w + hurt.w
      if distance <= behind {
        until = min(until, behind + 1)
      } else if distance < apart {
        return Stretch { holds: true, until: apart }
      }
    }
  }

  Stretch { holds: false, until }
}

// Returns the distances from which the attacker strikes on this frame.
pub fn strikes(attacker: Pose, defender: Pose) -> Distances {
  claim every d in 0..endless { result.has(d) == left_strikes(attacker, defender, d) }

  var found = Distances(), from: Distance = 0
  while from < endless {
    stretch = strike_from(attacker, defender, from)
    if stretch.holds { found.append(Span { from, until: stretch.until }) }
    from = stretch.until
  }

  found
}
