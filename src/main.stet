// The command line: reads the fighters' files, and prints what was asked for.
import cli
import io
import system
import ./answers_report { answers_report }
import ./charts
import ./fighters { Fighter, Reaction }
import ./move_names { appearance, listed }
import ./moves { Move }
import ./punish_report { punish_report }
import ./reach_report { reach_report }

// Compares fighting game moves frame by frame, at every distance and every relative start time.
data Options {
  against: cli.File?,  // the opponent's file, if the fighter isn't facing their own moves
  command: Command,
}

type Command =
  | chart(file: cli.File, move: Text?, reply: Text?)  // show who wins at each distance and timing
  | reach(file: cli.File)  // show each move's reach, and the gaps in it
  | answers(file: cli.File, ReplyOptions)  // show what beats each move, and which have no answer
  | punish(file: cli.File, move: Text?, ReplyOptions)  // show what a guarded or missed move costs

data ReplyOptions {
  reaction: Reaction = 0,  // the fewest frames that the opponent needs to start a reply
}

Options is cli.Cli { against as "--against FILE", command as "COMMAND" }
ReplyOptions is cli.Cli { reaction as "--reaction FRAMES" }

// Each holds the message for the user.
type Failure = invalid_file(Text) | unreadable(Text) | no_such_move(Text)

fn load(file: cli.File) -> Fighter {
  claim if succeeds {
    any io.read(path, _) returned source {
      path == file.path() and fighters.parse(source) == result
    }
  }

  source = io.read(file.path()) catch e { fail Failure.unreadable("{e}") }
  fighters.parse(source) catch e { fail Failure.invalid_file("{file.text()}: {e.message}") }
}

spec fn is_chosen(chosen: [Move], fighter: Fighter, name: Text?) -> Bool {
  wanted = name else return chosen == fighter.moves
  chosen.size == 1
    and appearance(chosen[0].name) == appearance(wanted)
    and fighter.moves.has(chosen[0])
}

// Returns the move with this name, or all the moves if there's no name.
fn choose(fighter: Fighter, name: Text?) -> List<Move> {
  claim if succeeds { is_chosen(result, fighter, name) }
  claim fails
    == (name is some(sought)
      and not fighter.moves.any(move => appearance(move.name) == appearance(sought)))

  wanted = name else return fighter.moves
  move = fighter.move_named(wanted) else {
    names = fighter.moves.map(each => listed(each.name)).join(", ")
    fail Failure.no_such_move("no move is named \"{wanted}\". The moves are: {names}")
  }

  [move]
}

fn print_charts(lefts: [Move], rights: [Move]) {
  io.with_stdout(add => {
    var separator = ""
    for left in lefts {
      for right in rights {
        add(separator + charts.pairing_report(left, right))
        separator = "\n"
      }
    }
  })
}

fn print(text: Str) { io.with_stdout(add => add(text)) }

// Without `--against`, the fighter's file is the opponent's too.
spec fn Options.names(self, own: cli.File, other: cli.File) -> Bool {
  other == (@against else own) and match @command {
    :chart(file, _, _) | :reach(file) | :answers(file, _) | :punish(file, _, _) => own == file
  }
}

fn run(options: Options) {
  // Each command gets the fighter and the opponent that were asked for, in that order.
  claim if succeeds {
    any load(own) returned fighter {
      any load(other) returned opponent {
        options.names(own, other) and match options.command {
          :chart(_, move, reply) => any print_charts(lefts, rights) returned _ {
            is_chosen(lefts, fighter, move) and is_chosen(rights, opponent, reply)
          }
          :reach(_) => io.printed() == reach_report(fighter, opponent).bytes
          :answers(_, asked) =>
            io.printed() == answers_report(fighter, opponent, asked.reaction).bytes
          :punish(_, move, asked) => any choose(_, _) returned shown {
            is_chosen(shown, fighter, move)
              and io.printed() == punish_report(shown, opponent, asked.reaction).bytes
          }
        }
      }
    }
  }

  fighter = match options.command {
    :chart(file, _, _) | :reach(file) | :answers(file, _) | :punish(file, _, _) => load(file)
  }

  opponent = if options.against is some(other) { load(other) } else { copy fighter }
  match options.command {
    :chart(_, move, reply) => print_charts(choose(fighter, move), choose(opponent, reply))
    :reach(_) => print(reach_report(fighter, opponent))
    :answers(_, asked) => print(answers_report(fighter, opponent, asked.reaction))
    :punish(_, move, asked) => print(punish_report(choose(fighter, move), opponent, asked.reaction))
  }
}

fn report(exit_code: u8, message: Str) -> u8 {
  io.report(exit_code, "strike: {system.unquoted_line(message)}")
}

fn main() -> u8 {
  options = cli.read<Options>("strike") catch e { return cli.report(e) }
  run(options) catch e {
    return match e {
      Failure(:invalid_file(message)) => report(1, message)
      Failure(:unreadable(message) | :no_such_move(message)) => report(2, message)
      io.Error(lost) => report(101, "the output is incomplete: {lost}")
    }
  }

  0
}
