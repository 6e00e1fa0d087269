// What `answers` prints.
import server/scenarios { CommandResult }
import ../main { printed, strike }
import ../sample_files { TinyFile }
import ../sample_json {
  at_each_priority, broad_stance, empty_stance, fighter_json, fist, jab, move_json, quick,
  short_stance, slow,
}
import ../sample_reports { answers_lines, cells }
import ../samples { Level }

test "answers lists what beats each move, and the moves that nothing beats" with scenarios {
  expect strike("answers karate.json --against staff.json --reaction 3") == CommandResult {
    stdout: """
      An answer starts with a delay of 3 or more, and wins inside the move's reach.

      jab: reaches 0-66; NO ANSWER

      lunge: reaches 0-117; unanswered at 0-17, 89-101
        answer       can win at      latest delay
        butt-strike  18-88, 102-117  5 (at 110-117)

      sweep: reaches 0-91; NO ANSWER

      axe-kick: reaches 0-36, 51-101; answered at every distance
        answer       can win at           latest delay
        thrust       51-101               4 (at 51-55)
        butt-strike  0-36, 51-56, 98-101  9 (at 98-101)

      uppercut: reaches 0-51; NO ANSWER

      backstep: never hits an opponent who stands still

      Moves with no answer: jab, sweep, uppercut

      """,
  }

  expect strike("answers karate.json").stdout.ends_with("There are no moves with no answer.\n")
  expect strike("answers karate.json") == strike("answers karate.json --reaction 0")
  expect strike("answers karate.json --reaction -1").exit_code == 2
}

test "answers prints what the model finds" (fighter: TinyFile, opponent: TinyFile, reaction: Level)
    with scenarios {
  expected = answers_lines(fighter, opponent, reaction)
  files = [("f.json", fighter.text()), ("g.json", opponent.text())]
  expect printed(strike("answers f.json --reaction {reaction} --against g.json", files)) == expected
}

test "starting sooner than the latest delay can lose" with scenarios {
  expect cells(strike("answers karate.json").stdout).has(["uppercut", "0-120", "9 (at 105-110)"])
  exact = cells(strike("chart karate.json lunge uppercut").stdout).filter(row => row.size == 5)
  expect exact.filter(row => row[0] is "0" | "1" | "2").map(row => row[1])
    == ["77-112", "85-120", "0-1, 85-120"]
}

test "a win by priority is an answer" with scenarios {
  fighter = fighter_json(short_stance, [
    move_json("kick", slow, priority: "2"),
    move_json("knee", slow, priority: "7"),
  ])
  opponent = fighter_json(short_stance, at_each_priority(quick))
  done = strike("answers f.json --against g.json --reaction 2", [
    ("f.json", fighter),
    ("g.json", opponent),
  ])
  expect done == CommandResult {
    stdout: """
      An answer starts with a delay of 2 or more, and wins inside the move's reach.

      kick: reaches 0-24; unanswered at 15-24
        answer  can win at  latest delay
        heavy   0-14        2 (at 0-14)

      knee: reaches 0-24; NO ANSWER

      Moves with no answer: knee

      """,
  }
}

test "a reply that dodges, and lands long after the move is over, isn't an answer" with scenarios {
  late: List<Text> = [`{"repeat": 5, "invulnerable": true}`, `{"repeat": 120}`, fist]
  fighter = fighter_json(broad_stance, [move_json("jab", jab)])
  opponent = fighter_json(broad_stance, [move_json("slow", late)])
  files = [("f.json", fighter), ("g.json", opponent)]
  expect strike("answers f.json --against g.json", files) == CommandResult {
    stdout: """
      An answer starts with a delay of 0 or more, and wins inside the move's reach.

      jab: reaches 0-69; NO ANSWER

      Moves with no answer: jab

      """,
  }

  // A chart still shows the late win.
  expect cells(strike("chart f.json --against g.json", files).stdout)
    .has(["-1 to 3", "-", "-", "0-69", "70+"])
}

test "an answer may land on the move's last frame, but not on the next" with scenarios {
  counter: List<Text> = [`{"repeat": 5, "invulnerable": true}`, `{"repeat": 3}`, fist]
  late: List<Text> = [`{"repeat": 5, "invulnerable": true}`, `{"repeat": 5}`, fist]
  fighter = fighter_json(broad_stance, [move_json("jab", jab)])
  opponent = fighter_json(broad_stance, [move_json("counter", counter), move_json("late", late)])
  files = [("f.json", fighter), ("g.json", opponent)]
  expect strike("answers f.json --against g.json", files) == CommandResult {
    stdout: """
      An answer starts with a delay of 0 or more, and wins inside the move's reach.

      jab: reaches 0-69; answered at every distance
        answer   can win at  latest delay
        counter  0-69        1 (at 0-69)

      There are no moves with no answer.

      """,
  }
}

test "answers names the moves that strike but have no reach" with scenarios {
  fighter = fighter_json(broad_stance, [
    move_json("anti-air", [
      `{"repeat": 20, "invulnerable": true, "hit": [{"x": 0, "y": 95, "w": 55, "h": 10}]}`,
    ]),
    move_json("backstep", [`{"repeat": 5, "forward": -6}`]),
    move_json("jab", jab),
    move_json("up, up", [`{"hit": [{"x": 0, "y": 120, "w": 20, "h": 10}]}`]),
  ])

  expect strike("answers f.json", [("f.json", fighter)]) == CommandResult {
    stdout: """
      An answer starts with a delay of 0 or more, and wins inside the move's reach.

      anti-air: never hits an opponent who stands still

      backstep: never hits an opponent who stands still

      jab: reaches 0-69; NO ANSWER

      up, up: never hits an opponent who stands still

      Not judged (no reach): anti-air, "up, up"
      Moves with no answer: jab

      """,
  }
}

test "a move that isn't judged can still answer another" with scenarios {
  fighter = fighter_json(broad_stance, [
    move_json("dive", [
      `{"up": 100}`,
      `{"repeat": 3}`,
      `{"up": -100, "hit": [{"x": 0, "y": 50, "w": 55, "h": 10}]}`,
      `{"repeat": 4}`,
    ]),
    move_json("anti-air", [
      `{}`,
      `{"hit": [{"x": 0, "y": 120, "w": 30, "h": 10}]}`,
      `{"repeat": 5}`,
    ]),
  ])
  expect strike("answers f.json", [("f.json", fighter)]) == CommandResult {
    stdout: """
      An answer starts with a delay of 0 or more, and wins inside the move's reach.

      dive: reaches 0-69; answered at every distance
        answer    can win at  latest delay
        dive      0-69        4 (at 0-69)
        anti-air  0-44        2 (at 0-44)

      anti-air: never hits an opponent who stands still

      Not judged (no reach): anti-air
      There are no moves with no answer.

      """,
  }
}

test "a roster doesn't pass unjudged against an empty stance" with scenarios {
  fighter = fighter_json(broad_stance, [move_json("jab", jab)])
  ghost = fighter_json(empty_stance, [move_json("jab", jab)])
  files = [("f.json", fighter), ("g.json", ghost)]
  expect strike("answers f.json --against g.json", files) == CommandResult {
    stdout: """
      An answer starts with a delay of 0 or more, and wins inside the move's reach.

      jab: never hits an opponent who stands still

      Not judged (no reach): jab
      There are no moves with no answer.

      """,
  }
}
