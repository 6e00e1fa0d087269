// Small fighters' files for the tests, and what README.md says that each one means.
import ./sample_json { array, fighter_json, move_json, object }
import ./samples { Level, Step, TinyFrame, TinyMove, TinyPush, TinyRect }

pub type Boxes = (TinyRect?, TinyRect?)
pub type Repeat = Int where 1 <= it <= 2
pub type Rise = Int where -1 <= it <= 1

// A key that's none is left out of the file.
pub data TinyEntry {
  repeat: Repeat?,
  hit: Boxes?,
  hurt: Boxes?,
  forward: Step?,
  up: Rise?,
  invulnerable: Bool?,
  stun: Level?,
  push: TinyPush?,
}

// Only an entry that strikes may have a stun or a push, so the others are written without them.
fn TinyEntry.as_written(self) -> TinyEntry {
  if @hit is some(boxes) and boxes != (none, none) { return self }
  TinyEntry { ..self, stun: none, push: none }
}

pub type TinyEntries = List<TinyEntry> where 1 <= it.size <= 3
pub data TinyMoveEntry { priority: Level?, entries: TinyEntries }
pub type TinyRoster = List<TinyMoveEntry> where 1 <= it.size <= 3
pub data TinyFile { stance: TinyRect, roster: TinyRoster }

// These aren't in alphabetical order, so a test notices if the file's order is lost.
pub const names: List<Text> = ["jab", "kick", "chop"]

fn boxes_text(boxes: Boxes) -> Text {
  array([boxes.0, boxes.1].filter_map(box => box.map(it => {
    object([("x", "{it.x}"), ("y", "{it.y}"), ("w", "{it.w}"), ("h", "{it.h}")])
  })))
}

fn TinyEntry.text(self) -> Text {
  object([
    ("repeat", @repeat.map(it => "{it}")),
    ("hit", @hit.map(it => boxes_text(it))),
    ("hurt", @hurt.map(it => boxes_text(it))),
    ("forward", @forward.map(it => "{it}")),
    ("up", @up.map(it => "{it}")),
    ("invulnerable", @invulnerable.map(it => "{it}")),
    ("stun", @as_written().stun.map(it => "{it}")),
    ("push", @as_written().push.map(it => "{it}")),
  ])
}

pub fn TinyFile.text(self) -> Text {
  moves = List.filled_by(@roster.size, at => {
    move = @roster[at]
    move_json(names[at], move.entries.map(entry => entry.text()), move.priority.map(it => "{it}"))
  })

  fighter_json(boxes_text((@stance, none)), moves)
}

pub fn TinyFile.moves(self) -> List<TinyMove> {
  @roster.map(move => TinyMove {
    stance: @stance,
    priority: move.priority,
    frames: move.entries.flat_map(entry => List.filled(entry.repeat else 1, TinyFrame {
      hit: entry.hit else (none, none),
      hurt: entry.hurt else (@stance, none),
      forward: entry.forward else 0,
      up: entry.up else 0,
      invulnerable: entry.invulnerable else false,
      stun: entry.as_written().stun else 0,
      push: entry.as_written().push else 0,
    })),
  })
}

pub fn TinyFile.without_stuns_or_pushes(self) -> TinyFile {
  roster = @roster.map(move => TinyMoveEntry { ..move, entries: stripped(move.entries) })
  TinyFile { stance: @stance, roster }
}

fn stripped(entries: TinyEntries) -> TinyEntries {
  entries.map(entry => TinyEntry { ..entry, stun: none, push: none })
}
