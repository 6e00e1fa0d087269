// What `chart` prints.
import server/scenarios { CommandResult }
import ../main { printed, strike }
import ../sample_files { TinyFile, names }
import ../sample_json { broad_stance, fighter_json, jab, move_json, quick, short_stance, slow }
import ../sample_reports { Lines, cells, chart_lines }

test "chart draws a pairing, and then gives its exact distances" with scenarios {
  expect strike("chart karate.json jab sweep") == CommandResult {
    stdout: """
      jab (left) against sweep (right)
      The delay is how many frames later the right one starts. Distances are in pixels.

      delay      0         20        40        60        80
      1 or less  RRRRRRRRRRRRRRRRRRRRRRRRRRRRRRRRRRRRRRRRRRRRRRRR..
      2 or more  LLLLLLLLLLLLLLLLLLLLLLLLLLLLLLLLLLLRRRRRRRRRRRRR..
      L left wins  R right wins  = trade  . miss

      delay      left wins  trade  right wins  miss
      1 or less  -          -      0-94        95+
      2 or more  0-69       -      70-94       95+

      """,
  }
}

test "several charts are each whole, with a blank line between them" with scenarios {
  expect strike("chart staff.json thrust").stdout
    == strike("chart staff.json thrust thrust").stdout
      + "\n"
      + strike("chart staff.json thrust butt-strike").stdout
}

fn titles(arguments: Str) -> List<Text> {
  strike(arguments).stdout.lines().filter(line => line.contains("(left)")).map(line => "{line}")
}

test "chart pairs all the moves that aren't named" with scenarios {
  expect titles("chart karate.json").size == 36
  expect titles("chart karate.json jab sweep") == ["jab (left) against sweep (right)"]
  expect titles("chart karate.json jab --against staff.json")
    == ["jab (left) against thrust (right)", "jab (left) against butt-strike (right)"]
}

test "chart prints what the model finds" (fighter: TinyFile, opponent: TinyFile) with scenarios {
  last = fighter.roster.size - 1
  var expected: Lines = []
  for at, reply in opponent.moves() {
    expected.push(["{names[last]} (left) against {names[at]} (right)"])
    expected.push([
      "The delay is how many frames later the right one starts. Distances are in pixels.",
    ])
    expected.append(chart_lines(fighter.moves()[last], reply))
  }

  files = [("f.json", fighter.text()), ("g.json", opponent.text())]
  expect printed(strike("chart f.json {names[last]} --against g.json", files)) == expected
}

test "a move that ends in the air lands at once" with scenarios {
  fighter = fighter_json(broad_stance, [
    move_json("hop", [`{"up": 100}`, `{"repeat": 2, "forward": 10}`]),
    move_json("jab", jab),
  ])
  expect strike("chart f.json hop jab", [("f.json", fighter)]) == CommandResult {
    stdout: """
      hop (left) against jab (right)
      The delay is how many frames later the right one starts. Distances are in pixels.

      delay       0         20        40        60        80
      -4 or less  RRRRRRRRRRRRRRRRRRRRRRRRRRRRRRRRRRR...............
      -3 to -1    ..................................................
      0 or more   ...RRRRRRRRRRRRRRRRRRRRRRRRRRRRRRRRRRRRRRRRRR.....
      L left wins  R right wins  = trade  . miss

      delay       left wins  trade  right wins  miss
      -4 or less  -          -      0-69        70+
      -3 to -1    -          -      -           0+
      0 or more   -          -      6-89        0-5, 90+

      """,
  }
}

test "moves that never meet have one row, for any delay" with scenarios {
  fighter = fighter_json(broad_stance, [move_json("backstep", [`{"repeat": 5, "forward": -6}`])])
  expect strike("chart f.json", [("f.json", fighter)]) == CommandResult {
    stdout: """
      backstep (left) against backstep (right)
      The delay is how many frames later the right one starts. Distances are in pixels.

      delay  0
      any    ..........
      L left wins  R right wins  = trade  . miss

      delay  left wins  trade  right wins  miss
      any    -          -      -           0+

      """,
  }
}

test "a chart shows the higher priority winning where there was a trade" with scenarios {
  fighter = fighter_json(short_stance, [
    move_json("jab", quick, priority: "0"),
    move_json("kick", slow, priority: "1"),
  ])
  done = strike("chart f.json jab kick", [("f.json", fighter)])
  expect done == CommandResult {
    stdout: """
      jab (left) against kick (right)
      The delay is how many frames later the right one starts. Distances are in pixels.

      delay       0         10        20
      -2 or less  RRRRRRRRRRRRRRRRRRRRRRRRR.....
      -1 or more  LLLLLLLLLLLLLLLRRRRRRRRRR.....
      L left wins  R right wins  = trade  . miss

      delay       left wins  trade  right wins  miss
      -2 or less  -          -      0-24        25+
      -1 or more  0-14       -      15-24       25+

      """,
  }
}

test "priorities are compared across files" with scenarios {
  fighter = fighter_json(short_stance, [move_json("jab", quick, priority: "100")])
  opponent = fighter_json(short_stance, [move_json("kick", slow, priority: "99")])
  done = strike("chart f.json --against g.json", [("f.json", fighter), ("g.json", opponent)])
  expect done == CommandResult {
    stdout: """
      jab (left) against kick (right)
      The delay is how many frames later the right one starts. Distances are in pixels.

      delay       0         10        20
      -3 or less  RRRRRRRRRRRRRRRRRRRRRRRRR.....
      -2 or more  LLLLLLLLLLLLLLLRRRRRRRRRR.....
      L left wins  R right wins  = trade  . miss

      delay       left wins  trade  right wins  miss
      -3 or less  -          -      0-24        25+
      -2 or more  0-14       -      15-24       25+

      """,
  }
}

test "between equal priorities, the move that started first wins" with scenarios {
  fighter = fighter_json(short_stance, [
    move_json("jab", quick, priority: "5"),
    move_json("kick", slow, priority: "5"),
  ])
  done = strike("chart f.json kick jab", [("f.json", fighter)])
  expect done == CommandResult {
    stdout: """
      kick (left) against jab (right)
      The delay is how many frames later the right one starts. Distances are in pixels.

      delay      0         10        20
      1 or less  RRRRRRRRRRRRRRRLLLLLLLLLL.....
      2 or more  LLLLLLLLLLLLLLLLLLLLLLLLL.....
      L left wins  R right wins  = trade  . miss

      delay      left wins  trade  right wins  miss
      1 or less  15-24      -      0-14        25+
      2 or more  0-24       -      -           25+

      """,
  }
}

test "a chart keeps the trade between equal priorities that start together" with scenarios {
  fighter = fighter_json(short_stance, [move_json("jab", quick, priority: "5")])
  done = strike("chart f.json", [("f.json", fighter)])
  expect cells(done.stdout).last_items(3) == [
    ["-1 or less", "-", "-", "0-14", "15+"],
    ["0", "-", "0-14", "-", "15+"],
    ["1 or more", "0-14", "-", "-", "15+"],
  ]
}

test "a move with no priority still trades with one that has one" with scenarios {
  fighter =
    fighter_json(short_stance, [move_json("jab", quick), move_json("kick", slow, priority: "9")])
  done = strike("chart f.json jab kick", [("f.json", fighter)])
  expect done == CommandResult {
    stdout: """
      jab (left) against kick (right)
      The delay is how many frames later the right one starts. Distances are in pixels.

      delay       0         10        20
      -3 or less  RRRRRRRRRRRRRRRRRRRRRRRRR.....
      -2          ===============RRRRRRRRRR.....
      -1 or more  LLLLLLLLLLLLLLLRRRRRRRRRR.....
      L left wins  R right wins  = trade  . miss

      delay       left wins  trade  right wins  miss
      -3 or less  -          -      0-24        25+
      -2          -          0-14   15-24       25+
      -1 or more  0-14       -      15-24       25+

      """,
  }
}
