// Checks the examples in README.md against the program.
import server/scenarios { CommandResult }
import ../main { examples, printed, strike }

const readme: Str = embed "../../README.md"

// Each example's arguments, and the output that's shown below them.
fn shown_runs() -> List<(Text, Text)> {
  readme.split_text("```console\n$ tmp/strike ").list()[1..].map(rest => {
    (arguments, some(output)) = rest.cut_text("```").0.cut('\n') else panic("each has an output")
    ("{arguments}", "{output}")
  })
}

test "README.md has an example of each command, and each runs as shown" with scenarios {
  runs = shown_runs()
  expect runs.map(run => "{run.0.cut(' ').0}") == ["chart", "reach", "answers", "punish"]

  paths = examples().map(file => "examples/{file.0}")
  files = List.filled_by(paths.size, at => (paths[at][..], examples()[at].1))
  for (arguments, output) in runs {
    expect strike(arguments, files) == CommandResult { stdout: output }
  }
}

test "the butt-strike loses to the axe-kick if it starts sooner, as README.md says" with scenarios {
  chart = printed(strike("chart karate.json axe-kick butt-strike --against staff.json"))
  left_wins = chart.filter(row => row.size == 5).map(row => (row[0], row[1]))
  expect left_wins[1..4] == [("3 or less", "57-101"), ("4", "57-101"), ("5 to 7", "0-36, 57-101")]
}
