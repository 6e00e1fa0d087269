// What `reach` prints.
import server/scenarios { CommandResult }
import ../main { printed, strike }
import ../sample_files { TinyFile }
import ../sample_json { broad_stance, fighter_json, move_json, slim_stance }
import ../sample_reports { reach_lines }

test "reach points out the gaps, which depend on the opponent's stance" with scenarios {
  expect strike("reach karate.json") == CommandResult {
    stdout: """
      A move's reach is the distances from which it hits an opponent who stands still.

      move      reach         gaps
      jab       0-69          -
      lunge     0-120         -
      sweep     0-94          -
      axe-kick  0-39, 48-104  40-47
      uppercut  0-54          -
      backstep  -             -

      Moves with a gap: axe-kick

      """,
  }

  expect strike("reach karate.json --against staff.json").stdout.contains("0-36, 51-101  37-50\n")
  expect strike("reach staff.json").stdout.ends_with("\nThere are no moves with a gap.\n")
}

test "reach prints what the model finds" (fighter: TinyFile, opponent: TinyFile) with scenarios {
  files = [("f.json", fighter.text()), ("g.json", opponent.text())]
  expect printed(strike("reach f.json --against g.json", files)) == reach_lines(fighter, opponent)
}

test "a miss up close isn't a gap, but one of a single pixel is" with scenarios {
  fighter = fighter_json(broad_stance, [
    move_json("thrust", [`{"hit": [{"x": 60, "y": 50, "w": 40, "h": 10}]}`]),
    move_json("\u{2013}", [
      `{"repeat": 3, "forward": 40, "hit": [{"x": 0, "y": 50, "w": 10, "h": 10}]}`,
    ]),
  ])
  expect strike("reach f.json", [("f.json", fighter)]) == CommandResult {
    stdout: """
      A move's reach is the distances from which it hits an opponent who stands still.

      move    reach                   gaps
      thrust  46-114                  -
      \u{2013}       26-64, 66-104, 106-144  65, 105

      Moves with a gap: \u{2013}

      """,
  }
}

test "reach ignores the largest stun and push" with scenarios {
  fighter = fighter_json(slim_stance, [
    move_json("one-two", [
      `{"hit": [{"x": 0, "y": 10, "w": 10, "h": 4}], "stun": 1000, "push": 1000000000}`,
      `{"repeat": 1}`,
      `{"hit": [{"x": 30, "y": 10, "w": 5, "h": 4}], "stun": 0, "push": 0}`,
    ]),
  ])

  done = strike("reach f.json", [("f.json", fighter)])
  expect done == CommandResult {
    stdout: """
      A move's reach is the distances from which it hits an opponent who stands still.

      move     reach        gaps
      one-two  0-14, 26-39  15-25

      Moves with a gap: one-two

      """,
  }
}
