// Lays out the findings about all of a fighter's moves.
import unicode
import ./answers { is_unanswerable, is_unjudged }
import ./costs { Cost, Row, is_guarded_and_unpunished, is_safe_on_guard }
import ./fighters { Fighter, Reaction }
import ./move_names { listed, listed_as_reply }
import ./moves { Move }
import ./reach { has_gap, reach }

// Just these moves' names, in order.
pub spec fn name_list(moves: [Move]) -> Text { moves.map(move => listed(move.name)).join(", ") }

// The line that names just the moves with a fault. It's kept apart from `verdict`, which it checks.
pub spec fn fault_line(fault: Str, faulty: [Move]) -> Text {
  if faulty.is_empty() {
    "There are no moves with {fault}."
  } else {
    "Moves with {fault}: {name_list(faulty)}"
  }
}

// The line that names just the moves that weren't judged. It's blank if there are none.
pub spec fn unjudged_line(unjudged: [Move]) -> Text {
  if unjudged.is_empty() { "" } else { "Not judged (no reach): {name_list(unjudged)}" }
}

pub fn reach_report(fighter: Fighter, opponent: Fighter) -> Text {
  spec gapped = fighter.moves.filter(move => has_gap(move, opponent.stance))
  claim result.ends_with("\n{fault_line("a gap", gapped)}\n")

  var cells: List<List<Text>> = [["move", "reach", "gaps"]], with_gaps = List<Text>()
  for at, move in fighter.moves {
    invariant with_gaps == fighter.moves[..at]
      .filter(each => has_gap(each, opponent.stance))
      .map(each => listed(each.name))

    found = reach(move, opponent.stance)
    gaps = found.gaps()
    prove gaps.is_empty() == not has_gap(move, opponent.stance)
    cells.push([move.name, found.text(), gaps.text()])
    if not gaps.is_empty() { with_gaps.push(listed(move.name)) }
  }

  "A move's reach is the distances from which it hits an opponent who stands still.\n\n"
    + unicode.format_table(cells, [])
    + "\n{verdict("a gap", with_gaps)}\n"
}

pub fn answers_report(fighter: Fighter, opponent: Fighter, reaction: Reaction) -> Text {
  spec unanswerable = fighter.moves.filter(move => is_unanswerable(move, opponent, reaction))
  spec not_judged = fighter.moves.filter(move => is_unjudged(move, opponent.stance))
  claim result.ends_with("\n{unjudged_line(not_judged)}\n{fault_line("no answer", unanswerable)}\n")

  var report =
    "An answer starts with a delay of {reaction} or more, and wins inside the move's reach.\n\n"
  var with_no_answer = List<Text>(), unjudged = List<Text>()
  for at, move in fighter.moves {
    invariant with_no_answer
      == fighter.moves[..at]
        .filter(each => is_unanswerable(each, opponent, reaction))
        .map(each => listed(each.name))
    invariant unjudged
      == fighter.moves[..at]
        .filter(each => is_unjudged(each, opponent.stance))
        .map(each => listed(each.name))
    invariant report.ends_with("\n\n")

    found = answers.find(move, opponent, reaction)
    report += "{move.name}: {findings_text(found)}\n"
    if found.has_no_answer() { with_no_answer.push(listed(move.name)) }
    if found.was_not_judged() { unjudged.push(listed(move.name)) }
  }

  if not unjudged.is_empty() { report += "Not judged (no reach): {unjudged.join(", ")}\n" }
  report + "{verdict("no answer", with_no_answer)}\n"
}

fn findings_text(found: answers.Findings) -> Text {
  claim result.ends_with("\n")

  if found.reach.is_empty() { return "never hits an opponent who stands still\n" }
  reaches = "reaches {found.reach.text()}"
  if found.has_no_answer() { return "{reaches}; NO ANSWER\n" }

  var cells: List<List<Text>> = [["", "answer", "can win at", "latest delay"]]
  for answer in found.answers {
    cells.push([
      "",
      answer.reply,
      answer.distances.text(),
      "{answer.latest} (at {answer.at_latest.text()})",
    ])
  }

  cover = if found.unanswered.is_empty() {
    "answered at every distance"
  } else {
    "unanswered at {found.unanswered.text()}"
  }

  "{reaches}; {cover}\n{unicode.format_table(cells, [])}"
}

fn verdict(fault: Str, names: [Text]) -> Text {
  if names.is_empty() {
    "There are no moves with {fault}."
  } else {
    "Moves with {fault}: {names.join(", ")}"
  }
}

// The line that names just the moves that are safe on guard.
pub spec fn safe_line(safe: [Move]) -> Text {
  if safe.is_empty() { "No move is safe on guard." } else { "Safe on guard: {name_list(safe)}" }
}

pub fn punish_report(shown: [Move], opponent: Fighter, reaction: Reaction) -> Text {
  spec safe_moves = shown.filter(move => is_safe_on_guard(move, opponent, reaction))
  claim result.ends_with("\n{safe_line(safe_moves)}\n")

  replies = opponent.moves.map(reply => listed_as_reply(reply.name))
  var report = "Advantage is how many frames sooner the attacker is free.\n\n", safe = List<Text>()
  for at, move in shown {
    invariant safe == shown[..at]
      .filter(each => is_safe_on_guard(each, opponent, reaction))
      .map(each => listed(each.name))
    invariant report.ends_with("\n")

    rows = costs.rows(move, opponent, reaction)
    proof costs.rows_decide_safety(rows, move, opponent, reaction)
    report += "{move.name}\n{cost_table(rows, replies)}\n"
    if is_guarded_and_unpunished(rows) { safe.push(listed(move.name)) }
  }

  if safe.is_empty() { return report + "No move is safe on guard.\n" }
  report + "Safe on guard: {safe.join(", ")}\n"
}

fn cost_table(rows: [Row], replies: [Text]) -> Text {
  var cells: List<List<Text>> = [["", "distance", "advantage", "punished by"]]
  for row in rows {
    cells.push(["", row.span.text(), advantage_text(row.cost), punishers_text(row.cost, replies)])
  }

  unicode.format_table(cells, [])
}

fn advantage_text(cost: Cost) -> Text {
  frames = cost.advantage else return "miss"
  if frames > 0 { "+{frames}" } else { "{frames}" }
}

fn punishers_text(cost: Cost, replies: [Text]) -> Text {
  var names = List<Str>()
  for at, reply in replies {
    if cost.punished_by[at] { names.push(reply) }
  }

  if names.is_empty() { "-" } else { names.join(", ") }
}
