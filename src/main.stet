// The command line: reads the fighters' files, and prints what was asked for.
import cli
import io
import system
import ./charts
import ./fighters { Fighter }
import ./moves { Move }

// Compares fighting game moves frame by frame, at every distance and every relative start time.
type Command =
  | chart(Chart)  // show who wins at each distance and timing

data Chart {
  file: cli.File,      // the left fighter
  move: Text?,         // the left fighter's move, or else all of them
  reply: Text?,        // the right fighter's move, or else all of them
  against: cli.File?,  // the right fighter, if it isn't the same one
}

Command is cli.Cli

Chart is cli.Cli {
  file as "FILE", move as "MOVE", reply as "REPLY", against as "--against FILE"
}

// Each holds the message for the user.
type Failure = invalid_file(Text) | unreadable(Text) | no_such_move(Text)

fn load(file: cli.File) -> Fighter {
  source = io.read(file.path()) catch e { fail Failure.unreadable("{e}") }
  fighters.parse(source) catch e { fail Failure.invalid_file("{file.text()}: {e.message}") }
}

// Returns the move with this name, or all the moves if there's no name.
fn choose(fighter: Fighter, name: Text?) -> List<Move> {
  wanted = name else return fighter.moves
  move = fighter.move_named(wanted) else {
    names = fighter.moves.map(each => each.name).join(", ")
    fail Failure.no_such_move("no move is named \"{wanted}\". The moves are: {names}")
  }

  [move]
}

fn print_charts(options: Chart) {
  fighter = load(options.file)
  opponent = if options.against is some(file) { load(file) } else { copy fighter }
  lefts = choose(fighter, options.move)
  rights = choose(opponent, options.reply)
  io.with_stdout(add => {
    var separator = ""
    for left in lefts {
      for right in rights {
        add(separator + charts.pairing_report(left, right))
        separator = "\n"
      }
    }
  })
}

fn run(command: Command) {
  match command {
    :chart(options) => print_charts(options)
  }
}

fn report(exit_code: u8, message: Str) -> u8 {
  io.report(exit_code, "strike: {system.unquoted_line(message)}")
}

fn main() -> u8 {
  command = cli.read<Command>("strike") catch e { return cli.report(e) }
  run(command) catch e {
    return match e {
      Failure(:invalid_file(message)) => report(1, message)
      Failure(:unreadable(message) | :no_such_move(message)) => report(2, message)
      io.Error(lost) => report(101, "the output is incomplete: {lost}")
    }
  }

  0
}
