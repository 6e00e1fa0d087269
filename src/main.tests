// Runs the real main on a simulated machine. The tests that do so are in commands/, by subject,
// apart from the two below, which aren't about one command.
import server/scenarios { CommandResult, run_command, start_command }
import ./sample_files { TinyFile }
import ./sample_reports { Lines, cells }

const karate: Str = embed "../examples/karate.json"
const staff: Str = embed "../examples/staff.json"

// A file's name and its text.
pub type File = (Str, Text)

pub fn examples() -> List<File> { [("karate.json", karate), ("staff.json", staff)] }

fn on_machine(files: [File], scene: fn()) {
  scenarios.run(main, autostart: false, files: files.map(file => (file.0, file.1.bytes)), scene)
}

// Runs the program once, on a simulated machine that has just these files.
pub fn strike(arguments: Str, files: [File] = examples()) -> CommandResult {
  var done = CommandResult {}
  on_machine(files, () => { done = run_command(arguments) })
  done
}

test "a reader that goes away ends the tool with 141" with scenarios {
  on_machine(examples(), () => {
    process = start_command("chart karate.json")
    process.close_output()
    expect process.wait_for_exit(1m) == 141
  })
}

// The lines of a run that has to succeed, each as a list of its cells.
pub fn printed(done: CommandResult) -> Lines {
  expect (done.exit_code, done.stderr) == (0, "")
  cells(done.stdout)
}

test "chart, reach and answers ignore stuns and pushes" (file: TinyFile) with scenarios {
  arguments = "{each("chart", "reach", "answers")} f.json"
  done = strike(arguments, [("f.json", file.text())])
  expect done.exit_code == 0
  expect done == strike(arguments, [("f.json", file.without_stuns_or_pushes().text())])
}
