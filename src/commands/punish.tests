// What `punish` prints: first guards and pushes, then when a reply wins, and then the turn.
import server/scenarios { CommandResult }
import ../main { printed, strike }
import ../sample_files { TinyFile }
import ../sample_json {
  at_each_priority, broad_stance, fighter_json, fist, jab, move_json, short_stance, slim_stance,
}
import ../sample_reports { cells, punish_lines }
import ../samples { Level }

test "punish shows each move's advantage and what punishes it, and names the safe moves"
    with scenarios {
  fighter = fighter_json(slim_stance, [
    move_json("jab", [
      `{"repeat": 2}`,
      `{"hit": [{"x": 0, "y": 10, "w": 20, "h": 4}], "stun": 4, "push": 3}`,
      `{"repeat": 3}`,
    ]),
    move_json("kick", [
      `{"repeat": 3}`,
      `{"hit": [{"x": 0, "y": 10, "w": 30, "h": 4}], "stun": 2, "push": 5}`,
      `{"repeat": 6}`,
    ]),
  ])

  done = strike("punish f.json", [("f.json", fighter)])
  expect done == CommandResult {
    stdout: """
      Advantage is how many frames sooner the attacker is free.

      jab
        distance  advantage  punished by
        0-24      +1         -
        25-34     miss       kick
        35+       miss       -

      kick
        distance  advantage  punished by
        0-19      -4         jab, kick
        20-29     -4         kick
        30-34     -4         -
        35+       miss       -

      Safe on guard: jab

      """,
  }
}

test "punish prints what the model finds" (fighter: TinyFile, opponent: TinyFile, reaction: Level)
    with scenarios {
  expected = punish_lines(fighter, opponent, reaction)
  files = [("f.json", fighter.text()), ("g.json", opponent.text())]
  expect printed(strike("punish f.json --reaction {reaction} --against g.json", files)) == expected
}

test "a strike that travels is guarded once, on the first frame on which it lands" with scenarios {
  fighter = fighter_json(slim_stance, [
    move_json("slide", [
      `{"repeat": 1}`,
      `{"repeat": 4, "forward": 4, "hit": [{"x": 0, "y": 10, "w": 10, "h": 4}], "stun": 3, "push": 20}`,
      `{"repeat": 3}`,
    ]),
    move_json("poke", [
      `{"repeat": 1}`,
      `{"hit": [{"x": 0, "y": 10, "w": 20, "h": 4}]}`,
      `{"repeat": 2}`,
    ]),
  ])

  done = strike("punish f.json slide", [("f.json", fighter)])
  expect done == CommandResult {
    stdout: """
      Advantage is how many frames sooner the attacker is free.

      slide
        distance  advantage  punished by
        0-18      -3         slide, poke
        19-20     -2         poke
        21-22     -2         -
        23-26     -1         -
        27-30     0          -
        31-40     miss       slide, poke
        41-46     miss       slide
        47+       miss       -

      No move is safe on guard.

      """,
  }
}

test "pushes add up, and only the last stun counts" with scenarios {
  fighter = fighter_json(slim_stance, [
    move_json("one-two", [
      `{"repeat": 1}`,
      `{"hit": [{"x": 0, "y": 10, "w": 10, "h": 4}], "stun": 9, "push": 8}`,
      `{"repeat": 1}`,
      `{"hit": [{"x": 0, "y": 10, "w": 12, "h": 4}], "stun": 1, "push": 6}`,
      `{"repeat": 4}`,
    ]),
    move_json("jab", [
      `{"repeat": 2}`,
      `{"hit": [{"x": 0, "y": 10, "w": 20, "h": 4}], "stun": 4, "push": 3}`,
      `{"repeat": 3}`,
    ]),
  ])

  done = strike("punish f.json one-two", [("f.json", fighter)])
  expect done == CommandResult {
    stdout: """
      Advantage is how many frames sooner the attacker is free.

      one-two
        distance  advantage  punished by
        0         -3         one-two, jab
        1-8       -3         jab
        9-14      +3         -
        15-16     -3         jab
        17-24     miss       jab
        25+       miss       -

      No move is safe on guard.

      """,
  }
}

test "a move with a long pause between two guarded strikes is safe on guard" with scenarios {
  fighter = fighter_json(broad_stance, [
    move_json("pause", [
      fist,
      `{"repeat": 60}`,
      `{"hit": [{"x": 0, "y": 50, "w": 55, "h": 10}], "stun": 5}`,
      `{"repeat": 3}`,
    ]),
  ])
  opponent = fighter_json(broad_stance, [move_json("jab", jab)])
  files = [("f.json", fighter), ("g.json", opponent)]
  expect strike("punish f.json --against g.json", files) == CommandResult {
    stdout: """
      Advantage is how many frames sooner the attacker is free.

      pause
        distance  advantage  punished by
        0-69      +2         -
        70+       miss       -

      Safe on guard: pause

      """,
  }
}

test "a later strike that misses the guard still hits a reply" with scenarios {
  fighter = fighter_json(slim_stance, [
    move_json("feint", [
      `{"hit": [{"x": 0, "y": 10, "w": 10, "h": 4}], "push": 20}`,
      `{"repeat": 1}`,
      `{"hit": [{"x": 0, "y": 10, "w": 18, "h": 4}]}`,
      `{"repeat": 1}`,
    ]),
  ])

  opponent = fighter_json(slim_stance, [
    move_json("rush", [`{"forward": 10}`, `{"hit": [{"x": 0, "y": 10, "w": 20, "h": 4}]}`]),
  ])

  done = strike("punish f.json --against g.json", [("f.json", fighter), ("g.json", opponent)])
  expect done == CommandResult {
    stdout: """
      Advantage is how many frames sooner the attacker is free.

      feint
        distance  advantage  punished by
        0-2       -1         -
        3-12      -3         -
        13-14     -3         rush
        15-22     -1         -
        23-24     miss       -
        25-34     miss       rush
        35+       miss       -

      No move is safe on guard.

      """,
  }
}

test "a reply may wait out invulnerable frames, and odd names are quoted" with scenarios {
  fighter = fighter_json(slim_stance, [
    move_json("vanish, low", [
      `{"hit": [{"x": 0, "y": 10, "w": 10, "h": 4}], "stun": 1}`,
      `{"repeat": 1}`,
      `{"repeat": 5, "invulnerable": true}`,
    ]),
    move_json("swing", [
      `{"hit": [{"x": 0, "y": 10, "w": 10, "h": 4}], "stun": 1}`,
      `{"repeat": 5, "invulnerable": true}`,
      `{"repeat": 1}`,
    ]),
    move_json("wait", [`{"repeat": 2}`]),
  ])

  opponent = fighter_json(slim_stance, [
    move_json("1, 2", [`{"repeat": 1}`, `{"hit": [{"x": 0, "y": 10, "w": 10, "h": 4}]}`]),
    move_json("-", [`{"repeat": 2}`, `{"hit": [{"x": 0, "y": 10, "w": 6, "h": 4}]}`]),
  ])

  done = strike("punish f.json --against g.json", [("f.json", fighter), ("g.json", opponent)])
  expect done == CommandResult {
    stdout: """
      Advantage is how many frames sooner the attacker is free.

      vanish, low
        distance  advantage  punished by
        0-14      -5         -
        15+       miss       -

      swing
        distance  advantage  punished by
        0-10      -5         "1, 2", "-"
        11-14     -5         "1, 2"
        15+       miss       -

      wait
        distance  advantage  punished by
        0-14      miss       "1, 2"
        15+       miss       -

      Safe on guard: "vanish, low"

      """,
  }
}

test "a reply doesn't start before the opponent can react" with scenarios {
  fighter = fighter_json(slim_stance, [
    move_json("jab", [
      `{"repeat": 2}`,
      `{"hit": [{"x": 0, "y": 10, "w": 20, "h": 4}], "stun": 4, "push": 3}`,
      `{"repeat": 3}`,
    ]),
    move_json("kick", [
      `{"repeat": 3}`,
      `{"hit": [{"x": 0, "y": 10, "w": 30, "h": 4}], "stun": 2, "push": 5}`,
      `{"repeat": 6, "hurt": [{"x": -5, "y": 0, "w": 25, "h": 20}]}`,
    ]),
  ])

  done = strike("punish f.json kick --reaction 7", [("f.json", fighter)])
  expect done == CommandResult {
    stdout: """
      Advantage is how many frames sooner the attacker is free.

      kick
        distance  advantage  punished by
        0-34      -4         jab
        35-39     miss       jab
        40+       miss       -

      No move is safe on guard.

      """,
  }
}

test "a win by priority punishes" with scenarios {
  swing: List<Text> = [`{"repeat": 2}`, `{"hit": [{"x": 0, "y": 0, "w": 10, "h": 5}], "stun": 1}`]
  fighter = fighter_json(short_stance, [move_json("swing", swing, priority: "2")])
  reply: List<Text> = [
    `{}`,
    `{"hit": [{"x": 0, "y": 0, "w": 25, "h": 5}], `
      + `"hurt": [{"x": -5, "y": 0, "w": 10, "h": 10}, {"x": 0, "y": 0, "w": 12, "h": 5}]}`,
  ]
  opponent = fighter_json(short_stance, at_each_priority(reply))
  done = strike("punish f.json --against g.json --reaction 1", [
    ("f.json", fighter),
    ("g.json", opponent),
  ])
  expect done == CommandResult {
    stdout: """
      Advantage is how many frames sooner the attacker is free.

      swing
        distance  advantage  punished by
        0-14      +1         -
        15-21     miss       heavy
        22-29     miss       light, even, heavy, plain
        30+       miss       -

      Safe on guard: swing

      """,
  }
}

test "the opponent turns around to punish a move that ends behind them" with scenarios {
  dash: List<Text> = [
    `{"hit": [{"x": 0, "y": 50, "w": 55, "h": 10}], "stun": 5}`,
    `{"repeat": 4, "forward": 25}`,
    `{"repeat": 30}`,
  ]
  fighter = fighter_json(broad_stance, [move_json("dash", dash)])
  opponent = fighter_json(broad_stance, [move_json("jab", jab)])
  files = [("f.json", fighter), ("g.json", opponent)]
  expect strike("punish f.json --against g.json", files) == CommandResult {
    stdout: """
      Advantage is how many frames sooner the attacker is free.

      dash
        distance  advantage  punished by
        0-30      -29        -
        31-69     -29        jab
        70-169    miss       jab
        170+      miss       -

      No move is safe on guard.

      """,
  }
}

test "the example lunge is punished where it passes the opponent" with scenarios {
  nearest = cells(strike("punish karate.json lunge").stdout)[3]
  expect nearest[1..] == ["-6", "jab, uppercut"]
}

// From 40 on, the push leaves the opponent level with the attacker or beyond, so they don't turn.
test "turning can take a punish away, and level isn't past" with scenarios {
  vault: List<Text> = [
    `{"hit": [{"x": 0, "y": 50, "w": 55, "h": 10}], "stun": 1, "push": 10}`,
    `{"forward": 50, "invulnerable": true}`,
    `{"repeat": 8, "hurt": [{"x": -40, "y": 0, "w": 10, "h": 90}]}`,
  ]
  fighter = fighter_json(broad_stance, [move_json("vault", vault)])
  opponent = fighter_json(broad_stance, [move_json("jab", jab)])
  files = [("f.json", fighter), ("g.json", opponent)]
  expect strike("punish f.json --against g.json", files) == CommandResult {
    stdout: """
      Advantage is how many frames sooner the attacker is free.

      vault
        distance  advantage  punished by
        0-9       -8         jab
        10-39     -8         -
        40-64     -8         jab
        65-69     -8         -
        70-74     miss       jab
        75+       miss       -

      No move is safe on guard.

      """,
  }
}

test "a reply keeps the facing that it starts with" with scenarios {
  roll: List<Text> = [
    `{"repeat": 3, "invulnerable": true}`,
    `{"forward": 100, "invulnerable": true}`,
    `{"repeat": 6}`,
  ]
  medium: List<Text> = [`{"repeat": 6}`, fist, `{"repeat": 6}`]
  heavy: List<Text> = [`{"repeat": 7}`, fist, `{"repeat": 6}`]
  fighter = fighter_json(broad_stance, [move_json("roll", roll)])
  opponent = fighter_json(broad_stance, [move_json("medium", medium), move_json("heavy", heavy)])
  files = [("f.json", fighter), ("g.json", opponent)]
  expect strike("punish f.json --reaction 1 --against g.json", files) == CommandResult {
    stdout: """
      Advantage is how many frames sooner the attacker is free.

      roll
        distance  advantage  punished by
        0-30      miss       -
        31-85     miss       medium
        86-169    miss       medium, heavy
        170+      miss       -

      No move is safe on guard.

      """,
  }
}

test "a turned reply's step takes it toward the attacker" with scenarios {
  fighter = fighter_json(broad_stance, [
    move_json("roll", [`{"forward": 200, "invulnerable": true}`, `{"repeat": 5}`]),
  ])
  opponent = fighter_json(broad_stance, [
    move_json("jab", jab),
    move_json("step-jab", [`{"repeat": 3, "forward": 10}`, fist]),
  ])
  files = [("f.json", fighter), ("g.json", opponent)]
  expect strike("punish f.json --against g.json", files) == CommandResult {
    stdout: """
      Advantage is how many frames sooner the attacker is free.

      roll
        distance  advantage  punished by
        0-100     miss       -
        101-130   miss       step-jab
        131-184   miss       jab, step-jab
        185-215   miss       jab
        216-269   miss       jab, step-jab
        270-299   miss       step-jab
        300+      miss       -

      No move is safe on guard.

      """,
  }
}

test "a turned reply needs the higher priority to go through a strike" with scenarios {
  fighter = fighter_json(broad_stance, [
    move_json(
      "cross-up",
      [
        `{"forward": 100, "invulnerable": true}`,
        `{"invulnerable": true}`,
        `{"hit": [{"x": -40, "y": 50, "w": 40, "h": 10}]}`,
      ],
      priority: "2",
    ),
  ])
  reply: List<Text> = [
    `{"repeat": 2}`,
    `{"hit": [{"x": 0, "y": 50, "w": 55, "h": 10}], `
      + `"hurt": [{"x": -15, "y": 0, "w": 30, "h": 90}, {"x": 0, "y": 50, "w": 25, "h": 10}]}`,
  ]
  opponent = fighter_json(broad_stance, [
    move_json("even", reply, priority: "2"),
    move_json("heavy", reply, priority: "3"),
    move_json("plain", reply),
  ])
  files = [("f.json", fighter), ("g.json", opponent)]
  expect strike("punish f.json --against g.json", files) == CommandResult {
    stdout: """
      Advantage is how many frames sooner the attacker is free.

      cross-up
        distance  advantage  punished by
        0-30      miss       -
        31-35     miss       even, heavy, plain
        36-45     miss       heavy
        46-114    0          -
        115-124   miss       heavy
        125-169   miss       even, heavy, plain
        170+      miss       -

      Safe on guard: cross-up

      """,
  }
}
