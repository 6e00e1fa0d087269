// Lays out what `answers` prints.
import unicode
import ./answers { is_unanswerable, is_unjudged }
import ./closing_lines { fault_line, name_list, verdict }
import ./fighters { Fighter, Reaction }
import ./move_names { listed }
import ./moves { Move }

// The line that names just the moves that weren't judged. It's blank if there are none.
pub spec fn unjudged_line(unjudged: [Move]) -> Text {
  if unjudged.is_empty() { "" } else { "Not judged (no reach): {name_list(unjudged)}" }
}

pub fn answers_report(fighter: Fighter, opponent: Fighter, reaction: Reaction) -> Text {
  spec unanswerable = fighter.moves.filter(move => is_unanswerable(move, opponent, reaction))
  spec not_judged = fighter.moves.filter(move => is_unjudged(move, opponent.stance))
  claim result.ends_with("\n{unjudged_line(not_judged)}\n{fault_line("no answer", unanswerable)}\n")

  var report =
    "An answer starts with a delay of {reaction} or more, and wins inside the move's reach.\n\n"
  var with_no_answer = List<Text>(), unjudged = List<Text>()
  for at, move in fighter.moves {
    invariant with_no_answer
      == fighter.moves[..at]
        .filter(each => is_unanswerable(each, opponent, reaction))
        .map(each => listed(each.name))
    invariant unjudged
      == fighter.moves[..at]
        .filter(each => is_unjudged(each, opponent.stance))
        .map(each => listed(each.name))
    invariant report.ends_with("\n\n")

    found = answers.find(move, opponent, reaction)
    report += "{move.name}: {findings_text(found)}\n"
    if found.has_no_answer() { with_no_answer.push(listed(move.name)) }
    if found.was_not_judged() { unjudged.push(listed(move.name)) }
  }

  if not unjudged.is_empty() { report += "Not judged (no reach): {unjudged.join(", ")}\n" }
  report + "{verdict("no answer", with_no_answer)}\n"
}

fn findings_text(found: answers.Findings) -> Text {
  claim result.ends_with("\n")

  if found.reach.is_empty() { return "never hits an opponent who stands still\n" }
  reaches = "reaches {found.reach.text()}"
  if found.has_no_answer() { return "{reaches}; NO ANSWER\n" }

  var cells: List<List<Text>> = [["", "answer", "can win at", "latest delay"]]
  for answer in found.answers {
    cells.push([
      "",
      answer.reply,
      answer.distances.text(),
      "{answer.latest} (at {answer.at_latest.text()})",
    ])
  }

  cover = if found.unanswered.is_empty() {
    "answered at every distance"
  } else {
    "unanswered at {found.unanswered.text()}"
  }

  "{reaches}; {cover}\n{unicode.format_table(cells, [])}"
}
