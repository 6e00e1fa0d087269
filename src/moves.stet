// Moves as a designer gives them, and the pose that a fighter is in on each frame.
//
// A fighter's own x runs forward from where they started, and y runs up from the ground.
import json { Json }

// A number that a designer gives. The range is only there to keep sums of them exact.
pub type Pixels = Int where -1_000_000_000 <= it <= 1_000_000_000
pub type Length = Int where 1 <= it <= 1_000_000_000

// What a strike does to an opponent who guards it: the frames that they lose, and the pixels.
pub type Stun = Int where 0 <= it <= 1000
pub type Push = Int where 0 <= it <= 1_000_000_000

// How strong a move is when both fighters strike on the same frame.
pub type Priority = Int where 0 <= it <= 100

// Where a fighter has got to. A move that went further than this wouldn't fit in memory.
pub type Offset = Int where -(1 << 60) <= it <= 1 << 60

// Covers `w` by `h` pixels, from its back bottom corner at `x` and `y`. It moves with its fighter.
pub data Rect { x: Pixels, y: Pixels, w: Length, h: Length }

pub Rect is Json

pub data Frame {
  hit: List<Rect> = [],   // the boxes that strike
  hurt: List<Rect> = [],  // the boxes that can be struck
  forward: Pixels = 0,
  up: Pixels = 0,
  invulnerable: Bool = false,
  stun: Stun = 0,
  push: Push = 0,
}

// Where a fighter is on one frame, and the boxes that count on it.
pub data Pose {
  x: Offset,
  y: Offset,
  hit: List<Rect>,
  hurt: List<Rect>,
  stun: Stun = 0,
  push: Push = 0,
  is_turned: Bool = false,  // `x` and the boxes are mirrored about where the fighter started.
}

pub type Move {
  pub readonly name: Text,
  pub readonly priority: Priority?,  // With none, it trades with any move.
  pub readonly before: Pose,
  pub readonly poses: List<Pose>,
  pub readonly after: Pose,
}
  // Nobody strikes before or after their move.
  claim @before.hit.is_empty() and @after.hit.is_empty()

  // No move turns its fighter around.
  claim not @before.is_turned and not @after.is_turned
  claim every pose in @poses { not pose.is_turned }

// `stance` has the boxes that can be struck while the fighter stands still.
pub fn Move.new(name: Str, stance: [Rect], frames: [Frame], priority: Priority? = none) -> Move {
  claim result.name == name and result.priority == priority
  claim is_standing(result.before, stance, 0)
  claim is_standing(result.after, stance, frames.sum(frame => frame.forward))
  claim result.poses.size == frames.size
  claim every at in 0..frames.size { is_pose_for(result.poses[at], frames, at) }

  var poses = List<Pose>(), x: Offset = 0, y: Offset = 0
  for frame in frames {
    x += frame.forward
    y += frame.up
    poses.push(Pose {
      x,
      y,
      hit: frame.hit,
      hurt: if frame.invulnerable { [] } else { frame.hurt },
      stun: frame.stun,
      push: frame.push,
    })
  }

  Move { name, priority, before: standing(stance, 0), poses, after: standing(stance, x) }
}

pub fn standing(stance: [Rect], x: Offset) -> Pose {
  // The claims about reach and answers call this, so a slip here would change them too.
  claim is_standing(result, stance, x)

  Pose { x, y: 0, hit: [], hurt: stance }
}

pub spec fn is_standing(pose: Pose, stance: [Rect], x: Int) -> Bool {
  pose.x == x and pose.y == 0 and pose.hit.is_empty() and pose.hurt == stance and not pose.is_turned
}

// A frame's movement comes before its boxes, and an invulnerable frame has nothing to be struck.
pub spec fn is_pose_for(pose: Pose, frames: [Frame], at: Int) -> Bool {
  0 <= at < frames.size
    and pose.x == frames[..at + 1].sum(frame => frame.forward)
    and pose.y == frames[..at + 1].sum(frame => frame.up)
    and pose.hit == frames[at].hit
    and pose.stun == frames[at].stun
    and pose.push == frames[at].push
    and if frames[at].invulnerable { pose.hurt.is_empty() } else { pose.hurt == frames[at].hurt }
}

// The pose on any frame, counting the move's first as 0.
pub spec fn Move.pose_on(self, frame: Int) -> Pose {
  if 0 <= frame < @poses.size { @poses[frame] } else if frame < 0 { @before } else { @after }
}

pub fn Move.pose(self, frame: Int) -> read Pose {
  claim result == @pose_on(frame)

  if frame < 0 { @before } else if frame < @poses.size { @poses[frame] } else { @after }
}
