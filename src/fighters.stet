// Reads a designer's file, which describes one fighter and their moves.
import json { Json }
import unicode
import ./moves { Frame, Move, Pixels, Rect, standing }

pub data Fighter { stance: List<Rect>, moves: List<Move> }
  where every move in moves { move.before == standing(stance, 0) }

// Says what's wrong with a file, and where.
pub data Invalid { message: Text }

data FighterEntry is Json { stance: List<Rect>, moves: MoveEntries }
data MoveEntry is Json { name: Name, frames: FrameEntries }

data FrameEntry is Json {
  repeat: Repeat = 1,
  hit: List<Rect> = [],
  hurt: List<Rect>? = none,  // If it's left out, the frame has the stance's boxes.
  forward: Pixels = 0,
  up: Pixels = 0,
  invulnerable: Bool = false,
}

type MoveEntries = List<MoveEntry> where it.size > 0, "needs at least one move"
type FrameEntries = List<FrameEntry> where it.size > 0, "needs at least one frame"
type Name = Text where is_name(it), "must be printable text, with no space at either end"

// This keeps a slip of the finger from filling memory. A move may have any number of entries.
type Repeat = Int where 1 <= it <= 1000

fn is_name(text: Str) -> Bool {
  not text.is_empty()
    and unicode.trim(text) == text
    and not text.chars.any(c => c.is_unsafe_to_print())
}

pub fn parse(source: [u8]) -> Fighter {
  entry = json.decode_strict<FighterEntry>(source) catch e { fail Invalid { message: "{e}" } }

  var names = Set<Text>()
  for move in entry.moves {
    if names.has(move.name) {
      fail Invalid { message: "two moves are named \"{move.name}\"" }
    }

    names.add(move.name)
  }

  Fighter { stance: entry.stance, moves: entry.moves.map(move => move.expand(entry.stance)) }
}

fn MoveEntry.expand(self, stance: [Rect]) -> Move {
  var frames = List<Frame>()
  for entry in @frames {
    frames.grow_by(entry.repeat, Frame {
      hit: entry.hit,
      hurt: entry.hurt else copy stance,
      forward: entry.forward,
      up: entry.up,
      invulnerable: entry.invulnerable,
    })
  }

  Move(@name, stance, frames)
}

pub fn Fighter.move_named(self, name: Str) -> read Move? {
  @moves.first_where(move => move.name == name)
}
