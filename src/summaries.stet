// Lays out the findings about all of a fighter's moves.
import unicode
import ./answers { Reaction }
import ./fighters { Fighter }
import ./reach { reach }

pub fn reach_report(fighter: Fighter, opponent: Fighter) -> Text {
  var cells: List<List<Text>> = [["move", "reach", "gaps"]], with_gaps = List<Text>()
  for move in fighter.moves {
    found = reach(move, opponent.stance)
    gaps = found.gaps()
    cells.push([move.name, found.text(), gaps.text()])
    if not gaps.is_empty() { with_gaps.push(move.name) }
  }

  "A move's reach is the distances from which it hits an opponent who stands still.\n\n"
    + unicode.format_table(cells, [])
    + "\n{verdict("a gap", with_gaps)}\n"
}

pub fn answers_report(fighter: Fighter, opponent: Fighter, reaction: Reaction) -> Text {
  var report =
    "An answer starts with a delay of {reaction} or more, and wins inside the move's reach.\n\n"
  var with_no_answer = List<Text>()
  for move in fighter.moves {
    found = answers.find(move, opponent, reaction)
    report += "{move.name}: {describe(found)}\n"
    if found.has_no_answer() { with_no_answer.push(move.name) }
  }

  report + "{verdict("no answer", with_no_answer)}\n"
}

fn describe(found: answers.Findings) -> Text {
  if found.reach.is_empty() { return "never hits an opponent who stands still\n" }
  reaches = "reaches {found.reach.text()}"
  if found.has_no_answer() { return "{reaches}; NO ANSWER\n" }

  var cells: List<List<Text>> = [["", "answer", "can win at", "latest delay"]]
  for answer in found.answers {
    cells.push([
      "",
      answer.reply,
      answer.distances.text(),
      "{answer.latest} (at {answer.at_latest.text()})",
    ])
  }

  cover = if found.unanswered.is_empty() {
    "answered at every distance"
  } else {
    "unanswered at {found.unanswered.text()}"
  }

  "{reaches}; {cover}\n{unicode.format_table(cells, [])}"
}

fn verdict(fault: Str, names: [Text]) -> Text {
  if names.is_empty() {
    "There are no moves with {fault}."
  } else {
    "Moves with {fault}: {names.join(", ")}"
  }
}
