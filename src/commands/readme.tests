// Checks the examples in README.md against the program.
import server/scenarios
import ../main { strike }
import ../sample_reports { cells }

const readme: Str = embed "../../README.md"

test "the chart in README.md is the one that's printed" with scenarios {
  expect readme.contains("```text\n{strike("chart karate.json jab axe-kick").stdout}```")
}

test "the costs in README.md are those that are printed" with scenarios {
  report = strike("punish karate.json lunge --against staff.json").stdout
  expect readme.contains("```text\n{report}```")
}

test "starting sooner than the latest delay can lose, as README.md says" with scenarios {
  expect cells(strike("answers karate.json").stdout).has(["uppercut", "0-120", "9 (at 105-110)"])
  exact = cells(strike("chart karate.json lunge uppercut").stdout).filter(row => row.size == 5)
  expect exact.filter(row => row[0] is "0" | "1" | "2").map(row => row[1])
    == ["77-112", "85-120", "0-1, 85-120"]
}
