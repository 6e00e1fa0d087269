// How the commands find a move by its name, and how they write names in a list.
import json
import shlex
import server/scenarios { CommandResult }
import ../main { strike }
import ../sample_json { broad_stance, dot_stance, empty_stance, fighter_json, fist, jab, move_json }
import ../sample_reports { cells }

// A move with just this entry has a gap and no answer, and is safe on guard.
const two_dots = `{"hit": [{"x": 0, "y": 0, "w": 1, "h": 1}, {"x": 5, "y": 0, "w": 1, "h": 1}]}`

fn moves_named(written: [Text]) -> List<Text> { written.map(name => move_json(name, [two_dots])) }

// A name that's pasted into a file may have an accent as a separate character, or a hidden one.
test "a move is found by the name that its reader sees" with scenarios {
  (written, typed) = each(("fouette\u{301}", "fouett\u{e9}"), ("jab\u{200b}", "jab"))
  fighter = fighter_json(dot_stance, moves_named([written]))
  done = strike("chart f.json {typed}", [("f.json", fighter)])
  expect done.stderr == ""
  expect done.stdout.starts_with("{written} (left)")
}

test "a name that looks blank, or just like another, is refused" with scenarios {
  fighter = fighter_json(dot_stance, moves_named(["jab", each("jab\u{200b}", "\u{200b}")]))
  expect strike("reach f.json", [("f.json", fighter)]).exit_code == 1
}

// Each row has two ways to write what looks the same.
table Glyph | plain: Str | pasted: Str {
  letter    | "e"        | "\u{feff}e"
  capital   | "E"        | "E\u{2060}"
  accented  | "\u{e9}"   | "e\u{200d}\u{301}"
  arrow     | "\u{27a1}" | "\u{27a1}\u{fe0f}"
  space     | " "        | "\u{a0}"
  nothing   | ""         | "\u{200b}"
}

type Glyphs = List<Glyph> where 1 <= it.size <= 3

test "names are refused, told apart and found by how they look" (first: Glyphs, second: Glyphs)
    with scenarios {
  other = each(first, second)
  seen = [first, other].map(glyphs => glyphs.map(glyph => glyph.plain).join(""))
  written = [seen[0], other.map(glyph => glyph.pasted).join("")]
  arguments = shlex.join(["chart", "f.json", seen[1], written[1]])
  done = strike(arguments, [("f.json", fighter_json(dot_stance, moves_named(written)))])
  if seen[0] != seen[1] and seen.all(name => not name.is_empty() and name.trim() == name) {
    expect done.stdout.starts_with("{written[1]} (left) against {written[1]} (right)\n")
  } else {
    expect (done.exit_code, done.stdout) == (1, "")
  }
}

// Splits a list as its reader would: at each comma that isn't between quotes.
fn read_list(list: Str) -> List<Text> {
  var items: List<Text> = [""], is_quoted = false, is_escaped = false
  for c in list.chars {
    if c == ',' and not is_quoted {
      items.push("")
      continue
    }

    if c == '"' and not is_escaped { is_quoted = not is_quoted }
    is_escaped = is_quoted and c == '\\' and not is_escaped
    items[items.size - 1].push_char(c)
  }

  items.map(item => item.trim()).map(item => {
    if item.starts_with("\"") { json.decode<Text>(item) } else { "{item}" }
  })
}

table Piece | spelling: Str {
  letter    | "a"
  comma     | ","
  separator | ", b"
  quote     | "\""
  backslash | "\\"
}

type Spelling = List<Piece> where 1 <= it.size <= 4
type Spellings = List<Spelling> where 1 <= it.size <= 4

test "each list of moves reads back as just those moves" (drawn: Spellings) with scenarios {
  moves = Set.of(drawn.map(pieces => pieces.map(piece => piece.spelling).join(""))).keys()
  file = fighter_json(dot_stance, moves_named(moves))
  ghost = fighter_json(empty_stance, [move_json("a", [`{}`])])
  files = [("f.json", file), ("ghost.json", ghost)]
  unjudged = strike("answers f.json --against ghost.json", files).stdout
  for (output, heading) in [
    (unjudged.replace("There are no moves with no answer.\n", ""), "Not judged (no reach): "),
    (strike("reach f.json", files).stdout, "Moves with a gap: "),
    (strike("answers f.json", files).stdout, "Moves with no answer: "),
    (strike("punish f.json", files).stdout, "Safe on guard: "),
    (strike("chart f.json missing", files).stderr, "The moves are: "),
  ] {
    list = output.cut_text(heading).1 else panic("every move is listed")
    expect read_list(list) == moves
  }
}

test "a reply that looks like a dash is quoted, but only among the replies" with scenarios {
  name = each("-", "-\u{200b}")
  wait = fighter_json(dot_stance, [move_json("a", [`{}`])])
  files = [("f.json", wait), ("dash.json", fighter_json(dot_stance, moves_named([name])))]
  expect cells(strike("punish f.json --against dash.json", files).stdout)[4]
    == ["1", "miss", "\"{name}\""]
  expect strike("punish dash.json", files).stdout.ends_with("\nSafe on guard: {name}\n")
}

test "a reply named with a minus sign or an en dash is quoted" with scenarios {
  poke: List<Text> = [`{"repeat": 2}`, `{"hit": [{"x": 0, "y": 50, "w": 20, "h": 10}]}`]
  fighter = fighter_json(broad_stance, [
    move_json("kick", [fist, `{"repeat": 12}`]),
    move_json("\u{2212}", poke),
    move_json("\u{2013}", [`{"repeat": 2}`, `{"hit": [{"x": 0, "y": 50, "w": 30, "h": 10}]}`]),
    move_json("a\u{2013}b", poke),
  ])

  expect strike("punish f.json kick", [("f.json", fighter)]) == CommandResult {
    stdout: """
      Advantage is how many frames sooner the attacker is free.

      kick
        distance  advantage  punished by
        0-34      -12        kick, "\u{2212}", "\u{2013}", a\u{2013}b
        35-44     -12        kick, "\u{2013}"
        45-69     -12        kick
        70+       miss       -

      No move is safe on guard.

      """,
  }
}

const dashes: List<Text> = [
  "-",
  "\u{2010}",
  "\u{2011}",
  "\u{2012}",
  "\u{2013}",
  "\u{2014}",
  "\u{2015}",
  "\u{2212}",
]

// The cell under "punished by", where all these replies punish.
fn punishers_cell(replies: [Text]) -> Text {
  fighter = fighter_json(broad_stance, [move_json("wait", [`{"repeat": 9}`])])
  opponent = fighter_json(broad_stance, replies.map(name => move_json(name, jab)))
  done = strike("punish f.json --against g.json", [("f.json", fighter), ("g.json", opponent)])
  cells(done.stdout)[3][2]
}

test "no reply reads as a lone dash, whatever is hidden in its name" with scenarios {
  name = each("", "\u{feff}") + each(dashes) + each("", "\u{200b}", "\u{fe0f}")
  expect punishers_cell([name]) == "\"{name}\""
}

test "the dashes are all different names" with scenarios {
  expect punishers_cell(dashes) == dashes.map(dash => "\"{dash}\"").join(", ")
}

test "a reply that's more than a dash, or is a dash's neighbor, isn't quoted" with scenarios {
  longer = dashes.flat_map(dash => ["{dash}{dash}", "{dash}a", "a{dash}"])
  replies = longer + ["\u{2016}", "\u{2211}", "\u{2213}"]
  expect punishers_cell(replies) == replies.join(", ")
}
