// These tests run the real main on a simulated machine.
import server/scenarios { CommandResult, run_command, start_command }
import ./sample_files { TinyFile }
import ./sample_json { fighter_json, move_json, quick, short_stance, slim_stance }
import ./sample_reports { Lines, cells }

const karate: Str = embed "../examples/karate.json"
const staff: Str = embed "../examples/staff.json"
const readme: Str = embed "../README.md"

// A file's name and its text.
pub type File = (Str, Text)

pub fn examples() -> List<File> { [("karate.json", karate), ("staff.json", staff)] }

fn on_machine(files: [File], scene: fn()) {
  scenarios.run(main, autostart: false, files: files.map(file => (file.0, file.1.bytes)), scene)
}

// Runs the program once, on a simulated machine that has just these files.
pub fn strike(arguments: Str, files: [File] = examples()) -> CommandResult {
  var done = CommandResult {}
  on_machine(files, () => { done = run_command(arguments) })
  done
}

test "the chart in README.md is the one that's printed" with scenarios {
  expect readme.contains("```text\n{strike("chart karate.json jab axe-kick").stdout}```")
}

test "the costs in README.md are those that are printed" with scenarios {
  report = strike("punish karate.json lunge --against staff.json").stdout
  expect readme.contains("```text\n{report}```")
}

test "starting sooner than the latest delay can lose, as README.md says" with scenarios {
  expect cells(strike("answers karate.json").stdout).has(["uppercut", "0-120", "9 (at 105-110)"])
  exact = cells(strike("chart karate.json lunge uppercut").stdout).filter(row => row.size == 5)
  expect exact.filter(row => row[0] is "0" | "1" | "2").map(row => row[1])
    == ["77-112", "85-120", "0-1, 85-120"]
}

test "each kind of mistake has its message and exit code, and prints no results" with scenarios {
  expect strike("chart empty.json", [("empty.json", "\{}")])
    == CommandResult { exit_code: 1, stderr: "strike: empty.json: \"stance\": is needed\n" }
  expect strike("chart karate.json --against x")
    == CommandResult { exit_code: 2, stderr: "strike: \"x\": no such file or folder\n" }
  expect strike("chart karate.json jab jab --against staff.json") == CommandResult {
    exit_code: 2,
    stderr: "strike: no move is named \"jab\". The moves are: thrust, butt-strike\n",
  }

  expect strike("chart").exit_code == 2
  expect strike("--help").stdout.contains("usage")
}

test "punish fails as the other commands do" with scenarios {
  rest = each("empty.json", "x", "karate.json --against x", "staff.json jab")
  files = examples() + [("empty.json", "\{}")]
  expect strike("punish {rest}", files) == strike("chart {rest}", files)
  expect strike(each("punish", "punish karate.json --reaction -1")).exit_code == 2
}

test "a reader that goes away ends the tool with 141" with scenarios {
  on_machine(examples(), () => {
    process = start_command("chart karate.json")
    process.close_output()
    expect process.wait_for_exit(1m) == 141
  })
}

// The lines of a run that has to succeed, each as a list of its cells.
pub fn printed(done: CommandResult) -> Lines {
  expect (done.exit_code, done.stderr) == (0, "")
  cells(done.stdout)
}

test "chart, reach and answers ignore stuns and pushes" (file: TinyFile) with scenarios {
  arguments = "{each("chart", "reach", "answers")} f.json"
  done = strike(arguments, [("f.json", file.text())])
  expect done.exit_code == 0
  expect done == strike(arguments, [("f.json", file.without_stuns_or_pushes().text())])
}

test "a stun on an entry that doesn't strike is a mistake in the file" with scenarios {
  fighter = fighter_json(slim_stance, [
    move_json("jab", [`{"repeat": 2, "stun": 4}`, `{"hit": [{"x": 0, "y": 10, "w": 20, "h": 4}]}`]),
  ])

  done = strike("punish f.json", [("f.json", fighter)])
  expect (done.exit_code, done.stdout) == (1, "")
  expect done.stderr.contains("stun")
}

test "a priority that's too high or null is a mistake in the file" with scenarios {
  (command, priority) = each(("reach", "101"), ("chart", "null"))
  fighter = fighter_json(short_stance, [move_json("jab", quick, priority)])
  done = strike("{command} f.json", [("f.json", fighter)])
  expect (done.exit_code, done.stdout) == (1, "")
  expect done.stderr.contains("priority")
}
