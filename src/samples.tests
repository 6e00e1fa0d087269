// Moves for the tests, and a slow model that's written from the rules and shares no code with them.
import ./fighters { Fighter }
import ./moves { Frame, Move, Priority, Rect }

pub const body = Rect { x: -10, y: 0, w: 20, h: 80 }

pub fn fighter(moves: [Move]) -> Fighter { Fighter { stance: [body], moves } }

// A move that waits for `startup` frames, and then strikes for one, out to `length` from its start.
pub fn punch(name: Str, startup: Size, length: moves.Length, priority: Priority? = none) -> Move {
  var frames = List.filled(startup, Frame { hurt: [body] })
  frames.push(Frame { hit: [Rect { x: 0, y: 50, w: length, h: 10 }], hurt: [body] })
  Move(name, [body], frames, priority)
}

// Everything here is small, so that boxes often meet and contacts often tie.
pub type Step = Int where -2 <= it <= 3
pub type Side = Int where 1 <= it <= 3
pub type Level = Int where 0 <= it <= 2
pub type TinyPush = Int where 0 <= it <= 4
pub data TinyRect { x: Step, y: Level, w: Side, h: Side }

pub data TinyFrame {
  hit: (TinyRect?, TinyRect?),
  hurt: (TinyRect?, TinyRect?),
  forward: Step,
  up: Int where -1 <= it <= 1,
  invulnerable: Bool,
  stun: Level,
  push: TinyPush,
}

pub type TinyFrames = List<TinyFrame> where it.size <= 6
pub data TinyMove { stance: TinyRect, frames: TinyFrames, priority: Level? = none }

// No two tiny moves can meet from this far apart.
pub const out_of_reach = 50

pub fn rects(pair: (TinyRect?, TinyRect?)) -> List<Rect> {
  [pair.0, pair.1].filter_map(box => box.map(it => Rect { x: it.x, y: it.y, w: it.w, h: it.h }))
}

pub fn TinyMove.move(self) -> Move {
  frames = @frames.map(frame => Frame {
    hit: rects(frame.hit),
    hurt: rects(frame.hurt),
    forward: frame.forward,
    up: frame.up,
    invulnerable: frame.invulnerable,
    stun: frame.stun,
    push: frame.push,
  })

  Move("tiny", rects((@stance, none)), frames, @priority.map(it => Priority(it)))
}

// The pixels of the stage that strike, and those that can be struck.
data Pixels { hit: List<(Int, Int)>, hurt: List<(Int, Int)> }

fn draw(boxes: [Rect], x: Int, y: Int, start: Int, faces_right: Bool) -> List<(Int, Int)> {
  var pixels = List<(Int, Int)>()
  for box in boxes {
    for column in x + box.x..x + box.x + box.w {
      for row in y + box.y..y + box.y + box.h {
        pixels.push((if faces_right { start + column } else { start - 1 - column }, row))
      }
    }
  }

  pixels
}

fn TinyMove.pixels(self, frame: Int, start: Int, faces_right: Bool) -> Pixels {
  played = @frames.first_items(max(frame + 1, 0))
  x = played.sum(each => Int(each.forward))
  now = @frames.get(frame)
    else return Pixels { hit: [], hurt: draw(rects((@stance, none)), x, 0, start, faces_right) }

  y = played.sum(each => Int(each.up))
  Pixels {
    hit: draw(rects(now.hit), x, y, start, faces_right),
    hurt: if now.invulnerable { [] } else { draw(rects(now.hurt), x, y, start, faces_right) },
  }
}

// Names the outcome where both strike at once. The left move starts on frame 0, and the right one
// on frame `delay`.
fn both_land(left: TinyMove, right: TinyMove, delay: Int) -> Str {
  a = left.priority else return "trade"
  b = right.priority else return "trade"
  ranked = [(-Int(a), 0, "left"), (-Int(b), delay, "right")].sorted()
  if a == b and delay == 0 { "trade" } else { ranked[0].2 }
}

// Plays two moves pixel by pixel, and names the outcome.
pub fn model(left: TinyMove, right: TinyMove, delay: Int, distance: Int) -> Str {
  play_until(left, right, delay, distance, end: delay.abs() + 6)
}

// Says whether the reply has won by the time that the move is over.
pub fn model_wins_in_time(move: TinyMove, reply: TinyMove, delay: Int, distance: Int) -> Bool {
  play_until(move, reply, delay, distance, end: move.frames.size) == "right"
}

fn play_until(left: TinyMove, right: TinyMove, delay: Int, distance: Int, end: Int) -> Str {
  for frame in -delay.abs()..end {
    a = left.pixels(frame, 0, faces_right: true)
    b = right.pixels(frame - delay, distance, faces_right: false)
    left_lands = a.hit.any(pixel => b.hurt.has(pixel))
    right_lands = b.hit.any(pixel => a.hurt.has(pixel))
    if left_lands and right_lands { return both_land(left, right, delay) }
    if left_lands { return "left" }
    if right_lands { return "right" }
  }

  "miss"
}

// How a move leaves an opponent who guards. `harmless` has the frames whose strike they've guarded.
data Guarded { free: Int?, distance: Int, harmless: List<Int> }

fn guard(move: TinyMove, opponent: TinyMove, start: Int) -> Guarded {
  var state = Guarded { free: none, distance: start, harmless: [] }, is_spent = false
  for frame, now in move.frames {
    hit = move.pixels(frame, 0, faces_right: true).hit
    hurt = opponent.pixels(-1, state.distance, faces_right: false).hurt
    if hit.is_empty() { is_spent = false }
    if not is_spent and hit.any(pixel => hurt.has(pixel)) {
      is_spent = true
      state.free = frame + now.stun + 1
      state.distance += now.push
    }

    if is_spent { state.harmless.push(frame) }
  }

  state
}

// It's none for a miss.
pub fn model_advantage(move: TinyMove, opponent: TinyMove, distance: Int) -> Int? {
  guard(move, opponent, distance).free.map(free => free - move.frames.size)
}

// Plays every start of the reply, pixel by pixel.
pub fn model_punishes(move: TinyMove, reply: TinyMove, reaction: Int, distance: Int) -> Bool {
  guarded = guard(move, reply, distance)
  free = guarded.free else 0
  for start in max(free, reaction)..move.frames.size {
    is_past = move.frames[..start + 1].sum(each => Int(each.forward)) > guarded.distance
    for frame in free..move.frames.size {
      is_replying = start <= frame < start + reply.frames.size
      a = move.pixels(frame, 0, faces_right: true)
      b = reply.pixels(frame - start, guarded.distance, faces_right: is_past and is_replying)
      is_struck = not guarded.harmless.has(frame) and a.hit.any(pixel => b.hurt.has(pixel))
      lands = b.hit.any(pixel => a.hurt.has(pixel))
      if lands and (not is_struck or both_land(move, reply, start) == "right") { return true }
      if is_struck { break }
    }
  }

  false
}
