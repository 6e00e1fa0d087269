// Reads a designer's file, which describes one fighter and their moves.
part proofs/fighters

import json { Json }
import ./move_names { Name, appearance, is_plain }
import ./moves { Frame, Move, Pixels, Pose, Priority, Push, Rect, Stun, is_standing, standing }

pub data Fighter { stance: List<Rect>, moves: List<Move> }
  where every move in moves { move.before == standing(stance, 0) }

// The fewest frames that the opponent needs to start a reply.
pub type Reaction = Size

// Says what's wrong with a file, and where.
pub data Invalid { message: Text }

data FighterEntry is Json { stance: List<Rect>, moves: MoveEntries }
data MoveEntry { name: Name, priority: Priority? = none, frames: FrameEntries }

data FrameEntry {
  repeat: Repeat = 1,
  hit: List<Rect> = [],
  hurt: List<Rect>?? = none,  // If it's left out or null, the frame has the stance's boxes.
  forward: Pixels = 0,
  up: Pixels = 0,
  invulnerable: Bool = false,
  stun: Stun? = none,
  push: Push? = none,
}
  where stun is none or hit.size > 0, "stun needs a striking box",
    push is none or hit.size > 0, "push needs a striking box"

// A null `priority`, `stun` or `push` is refused like any other null number, and isn't taken as
// left out.
MoveEntry is Json { null_is_none = false }
FrameEntry is Json { null_is_none = false }

type MoveEntries = List<MoveEntry> where it.size > 0, "needs at least one move"
type FrameEntries = List<FrameEntry> where it.size > 0, "needs at least one frame"

// This keeps a slip of the finger from filling memory. A move may have any number of entries.
type Repeat = Int where 1 <= it <= 1000

// The fighter has the file's stance, and just its moves, in order.
spec fn is_read_from(fighter: Fighter, file: FighterEntry) -> Bool {
  fighter.stance == file.stance
    and fighter.moves.size == file.moves.size
    and every i in 0..file.moves.size { follows(fighter.moves[i], file.moves[i], file.stance) }
}

// Each entry lasts for `repeat` frames, and starts when the one before it ends.
spec fn follows(move: Move, written: MoveEntry, stance: [Rect]) -> Bool {
  entries = written.frames
  move.name == written.name
    and move.priority == written.priority
    and is_standing(move.before, stance, 0)
    and is_standing(move.after, stance, advance(entries))
    and move.poses.size == duration(entries)
    and every i, entry in entries {
      every frame in duration(entries[..i])..duration(entries[..i]) + entry.repeat {
        0 <= frame < move.poses.size
          and has_moved(move.poses[frame], entries[..i], entry, frame - duration(entries[..i]) + 1)
          and has_boxes_of(move.poses[frame], entry, stance)
          and move.poses[frame].stun == (entry.stun else 0)
          and move.poses[frame].push == (entry.push else 0)
      }
    }
}

spec fn duration(entries: [FrameEntry]) -> Int { entries.sum(entry => entry.repeat) }
spec fn advance(entries: [FrameEntry]) -> Int { entries.sum(entry => entry.repeat * entry.forward) }
spec fn rise(entries: [FrameEntry]) -> Int { entries.sum(entry => entry.repeat * entry.up) }

// The fighter has made all the earlier entries' movement, and this one's so many times.
spec fn has_moved(pose: Pose, earlier: [FrameEntry], entry: FrameEntry, times: Int) -> Bool {
  pose.x == advance(earlier) + times * entry.forward and pose.y == rise(earlier) + times * entry.up
}

// Only a `hurt` that's left out stands for the stance. An empty one has nothing to be struck.
spec fn has_boxes_of(pose: Pose, entry: FrameEntry, stance: [Rect]) -> Bool {
  pose.hit == entry.hit
    and if entry.invulnerable {
      pose.hurt.is_empty()
    } else if entry.hurt is some(some(own)) {
      pose.hurt == own
    } else {
      pose.hurt == stance
    }
}

spec fn has_unique_names(file: FighterEntry) -> Bool {
  every j in 0..file.moves.size {
    every i in 0..j {
      appearance(file.moves[i].name) != appearance(file.moves[j].name)
    }
  }
}

spec fn has_differing_plain_names(file: FighterEntry) -> Bool {
  every j, move in file.moves {
    is_plain(move.name) and every i in 0..j { file.moves[i].name != move.name }
  }
}

pub fn parse(source: [u8]) -> Fighter {
  // A file is accepted just when it's well formed and no two of its moves share a name.
  claim if json.decode_strict<FighterEntry>(source) returns file and has_unique_names(file) {
    succeeds and is_read_from(result, file)
  } else {
    fails
  }

  // Differing names of ASCII letters and digits are never taken for the same move.
  claim if json.decode_strict<FighterEntry>(source) returns file
      and has_differing_plain_names(file) {
    succeeds
  }

  entry = json.decode_strict<FighterEntry>(source) catch e { fail Invalid { message: "{e}" } }

  var names = Set<Text>()
  for at, move in entry.moves {
    invariant every name: Text {
      names.has(name) == any i in 0..at { appearance(entry.moves[i].name) == name }
    }

    seen = appearance(move.name)
    if names.has(seen) {
      fail Invalid { message: "two moves are named \"{move.name}\"" }
    }

    names.add(seen)
  }

  Fighter { stance: entry.stance, moves: entry.moves.map(move => move.expand(entry.stance)) }
}

fn MoveEntry.expand(self, stance: [Rect]) -> Move {
  claim follows(result, self, stance)

  var frames = List<Frame>()
  for at, entry in @frames {
    invariant spells_out(frames, @frames[..at], stance)

    spec before = frames
    frames.grow_by(entry.repeat, Frame {
      hit: entry.hit,
      hurt: if entry.hurt is some(some(own)) { copy own } else { copy stance },
      forward: entry.forward,
      up: entry.up,
      invulnerable: entry.invulnerable,
      stun: entry.stun else 0,
      push: entry.push else 0,
    })

    proof one_more_entry(before, frames, @frames[..at + 1], stance)
  }

  Move(@name, stance, frames, @priority)
}

pub fn Fighter.move_named(self, name: Str) -> read Move? {
  claim (result is not none) == @moves.any(move => appearance(move.name) == appearance(name))
  claim if result is some(move) {
    appearance(move.name) == appearance(name) and @moves.has(move)
  }

  // A name of ASCII letters and digits never finds a move that has another such name.
  claim if result is some(move) and is_plain(name) and is_plain(move.name) { move.name == name }

  @moves.first_where(move => appearance(move.name) == appearance(name))
}
