// The message and the exit code for a wrong file or argument.
import server/scenarios { CommandResult }
import ../main { examples, strike }
import ../sample_json {
  broad_stance, fighter_json, fist, jab, move_json, quick, short_stance, slim_stance,
}

test "each kind of mistake has its message and exit code, and prints no results" with scenarios {
  expect strike("chart empty.json", [("empty.json", "\{}")])
    == CommandResult { exit_code: 1, stderr: "strike: empty.json: \"stance\": is needed\n" }
  expect strike("chart karate.json --against x")
    == CommandResult { exit_code: 2, stderr: "strike: \"x\": no such file or folder\n" }
  expect strike("chart karate.json jab jab --against staff.json") == CommandResult {
    exit_code: 2,
    stderr: "strike: no move is named \"jab\". The moves are: thrust, butt-strike\n",
  }

  expect strike("chart").exit_code == 2
  expect strike("--help").stdout.contains("usage")
}

test "punish fails as the other commands do" with scenarios {
  rest = each("empty.json", "x", "karate.json --against x", "staff.json jab")
  files = examples() + [("empty.json", "\{}")]
  expect strike("punish {rest}", files) == strike("chart {rest}", files)
  expect strike(each("punish", "punish karate.json --reaction -1")).exit_code == 2
}

test "punish looks for the move in the fighter's file, and not the opponent's" with scenarios {
  fighter = fighter_json(broad_stance, [move_json("jab", jab)])
  opponent = fighter_json(broad_stance, [move_json("kick", [fist])])
  files = [("f.json", fighter), ("g.json", opponent)]
  expect strike("punish f.json kick --against g.json", files) == CommandResult {
    exit_code: 2,
    stderr: "strike: no move is named \"kick\". The moves are: jab\n",
  }
}

test "a stun on an entry that doesn't strike is a mistake in the file" with scenarios {
  fighter = fighter_json(slim_stance, [
    move_json("jab", [`{"repeat": 2, "stun": 4}`, `{"hit": [{"x": 0, "y": 10, "w": 20, "h": 4}]}`]),
  ])

  done = strike("punish f.json", [("f.json", fighter)])
  expect (done.exit_code, done.stdout) == (1, "")
  expect done.stderr.contains("stun")
}

test "a priority that's too high or null is a mistake in the file" with scenarios {
  (command, priority) = each(("reach", "101"), ("chart", "null"))
  fighter = fighter_json(short_stance, [move_json("jab", quick, priority)])
  done = strike("{command} f.json", [("f.json", fighter)])
  expect (done.exit_code, done.stdout) == (1, "")
  expect done.stderr.contains("priority")
}
