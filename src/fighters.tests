import ./sample_files { TinyFile }
import ./samples { body }

fn file_with(moves: Str) -> Text {
  `{"stance": [{"x": -10, "y": 0, "w": 20, "h": 80}],` + "\n\"moves\": [{moves}]}"
}

fn with_frame(frame: Str) -> Text { file_with(`{"name": "a", "frames": [` + frame + "]}") }

fn complaint(source: Str) -> Text {
  _ = parse(source) catch e { return e.message }
  "none"
}

test "an entry repeats with its movement, and has the stance's boxes unless it gives its own" {
  fighter = parse(
    with_frame(
      `{"repeat": 2, "forward": 4, "up": 1}, {"invulnerable": true}, {"hurt": []}, `
        + `{"hit": [{"x": 1, "y": 2, "w": 3, "h": 4}], "hurt": [{"x": 5, "y": 6, "w": 7, "h": 8}]}`
    )
  )

  expect fighter.move_named("b") is none
  expect fighter.move_named("a")?.poses == [
    Pose { x: 4, y: 1, hit: [], hurt: [body] },
    Pose { x: 8, y: 2, hit: [], hurt: [body] },
    Pose { x: 8, y: 2, hit: [], hurt: [] },
    Pose { x: 8, y: 2, hit: [], hurt: [] },
    Pose {
      x: 8,
      y: 2,
      hit: [Rect { x: 1, y: 2, w: 3, h: 4 }],
      hurt: [Rect { x: 5, y: 6, w: 7, h: 8 }],
    },
  ]
}

test "a key that's left out has its default" (file: TinyFile) {
  read_moves = parse(file.text()).moves
  expect read_moves.map(move => move.name) == sample_files.names[..file.roster.size]
  expect read_moves.map(move => (move.before, move.poses, move.after))
    == file.moves().map(tiny => tiny.move()).map(move => (move.before, move.poses, move.after))
  expect read_moves.map(move => move.priority) == file.moves().map(tiny => tiny.move().priority)
}

test "a `hurt` of null is left out, and an invulnerable frame ignores its own boxes" {
  expect parse(with_frame(`{"hurt": null}`)).moves[0].poses[0].hurt == [body]
  shielded = `{"invulnerable": true, "hurt": [{"x": 5, "y": 6, "w": 7, "h": 8}]}`
  expect parse(with_frame(shielded)).moves[0].poses[0].hurt.is_empty()
}

test "a mistake in a frame is refused with its place" {
  expect complaint(with_frame(`{"invulnerabel": true}`))
    == `"moves[0].frames[0]": line 2: invulnerabel isn't allowed here. Did you mean invulnerable?`
  expect complaint(with_frame(`{"repeat": 0}`)) == `"moves[0].frames[0].repeat": must be 1 to 1000`
  expect complaint(with_frame(`{"forward": 1.5}`))
    == `"moves[0].frames[0].forward": must be a whole number`
  expect complaint(with_frame(`{"up": 1000000001}`))
    == `"moves[0].frames[0].up": must be -1000000000 to 1000000000`
  expect complaint(with_frame(`{"hit": [{"x": 0, "y": 0, "w": 0, "h": 1}]}`))
    == `"moves[0].frames[0].hit[0].w": must be 1 to 1000000000`
}

test "a stun or a push is refused on an entry with no striking box, even if it's 0" {
  key = each("stun", "push")
  expect complaint(with_frame("\{{each("", `"hit": [], `)}\"{key}\": {each(0, 4)}}"))
    == `"moves[0].frames[0]": ` + "{key} needs a striking box"
}

test "a stun or a push is a whole number in its range" {
  (key, most) = each(("stun", 1000), ("push", 1_000_000_000))
  entry = `{"hit": [{"x": 0, "y": 0, "w": 1, "h": 1}], ` + "\"{key}\": "
  place = "\"moves[0].frames[0].{key}\""
  expect complaint(with_frame(entry + "{each(0, most)}}")) == "none"
  expect complaint(with_frame(entry + "{each(-1, most + 1)}}")) == "{place}: must be 0 to {most}"
  expect complaint(with_frame(entry + "1.5}")) == "{place}: must be a whole number"
  expect complaint(with_frame(entry + "null}")) == "{place}: is null"
}

fn with_priority(value: Str) -> Text {
  file_with(`{"name": "a", "frames": [{}], "priority": ` + value + "}")
}

test "a priority is a whole number from 0 to 100, and leaving it out isn't 0" {
  priority = each(0, 100)
  expect parse(with_priority("{priority}")).moves[0].priority == Priority(priority)
  expect parse(with_frame("\{}")).moves[0].priority is none
}

test "any other priority is refused by a message that names the key" {
  place = `"moves[0].priority"`
  expect complaint(with_priority(each("-1", "101"))) == "{place}: must be 0 to 100"
  expect complaint(with_priority("1.5")) == "{place}: must be a whole number"
  expect complaint(with_priority("null")) == "{place}: is null"
  expect complaint(with_priority(each(`"5"`, "true", "[5]", "\{}", "1e99"))).starts_with(place)
}

test "a priority belongs to a move, and is an unknown key in a frame" {
  expect complaint(with_frame(`{"priority": 5}`))
    == `"moves[0].frames[0]": line 2: the name at column 37 isn't allowed here`
}

test "a file needs moves, and each needs frames and a name of its own" {
  expect complaint("") == "must be JSON, but is empty"
  expect complaint(file_with("")) == `"moves": needs at least one move`
  expect complaint(with_frame("")) == `"moves[0].frames": needs at least one frame`
  expect complaint(file_with(`{"name": "a", "frames": [{}]}, {"name": "a", "frames": [{}]}`))
    == `two moves are named "a"`

  name = each("", " a", "a ", `\u00a0a`, `a\u001b`, `a\nb`)
  expect complaint(file_with(`{"frames": [{}], "name": "` + name + `"}`))
    == `"moves[0].name": must be printable text, with no space at either end`
}
