// Writes a fighter's file for a test, and has the stances and frames that several tests use.
//
// Each part is given as its JSON, so that a test can also write one that's wrong.
import json

// A key whose value is none is left out.
pub fn object(keys: [(Str, Text?)]) -> Text {
  "\{" + keys.filter_map(((key, value)) => value.map(it => "\"{key}\": {it}")).join(", ") + "}"
}

pub fn array(items: [Text]) -> Text { "[" + items.join(", ") + "]" }

pub fn move_json(name: Str, entries: [Text], priority: Text? = none) -> Text {
  object([("name", json.quote(name)), ("priority", priority), ("frames", array(entries))])
}

pub fn fighter_json(stance: Str, moves: [Text]) -> Text {
  object([("stance", "{stance}"), ("moves", array(moves))])
}

pub const empty_stance = "[]"
pub const dot_stance = `[{"x": 0, "y": 0, "w": 1, "h": 1}]`
pub const short_stance = `[{"x": -5, "y": 0, "w": 10, "h": 10}]`
pub const slim_stance = `[{"x": -5, "y": 0, "w": 10, "h": 20}]`
pub const broad_stance = `[{"x": -15, "y": 0, "w": 30, "h": 90}]`

// Against a short stance, `quick` reaches 0-14 on frame 1, and `slow` reaches 0-24 on frame 3.
pub const quick: List<Text> = [
  `{}`,
  `{"hit": [{"x": 0, "y": 0, "w": 10, "h": 5}]}`,
  `{"repeat": 2}`,
]

pub const slow: List<Text> = [
  `{"repeat": 3}`,
  `{"hit": [{"x": 0, "y": 0, "w": 20, "h": 5}]}`,
  `{"repeat": 2}`,
]

// Against a broad stance, this entry reaches 0-69.
pub const fist = `{"hit": [{"x": 0, "y": 50, "w": 55, "h": 10}]}`
pub const jab: List<Text> = [`{"repeat": 3}`, fist, `{"repeat": 6}`]

// The same move with each of the priorities around 2, and with none.
pub fn at_each_priority(entries: [Text]) -> List<Text> {
  [
    move_json("light", entries, priority: "1"),
    move_json("even", entries, priority: "2"),
    move_json("heavy", entries, priority: "3"),
    move_json("plain", entries),
  ]
}
