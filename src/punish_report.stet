// Lays out what `punish` prints.
import unicode
import ./closing_lines { name_list }
import ./costs { Cost, Row, is_guarded_and_unpunished, is_safe_on_guard }
import ./fighters { Fighter, Reaction }
import ./move_names { listed, listed_as_reply }
import ./moves { Move }

// The line that names just the moves that are safe on guard.
pub spec fn safe_line(safe: [Move]) -> Text {
  if safe.is_empty() { "No move is safe on guard." } else { "Safe on guard: {name_list(safe)}" }
}

pub fn punish_report(shown: [Move], opponent: Fighter, reaction: Reaction) -> Text {
  spec safe_moves = shown.filter(move => is_safe_on_guard(move, opponent, reaction))
  claim result.ends_with("\n{safe_line(safe_moves)}\n")

  replies = opponent.moves.map(reply => listed_as_reply(reply.name))
  var report = "Advantage is how many frames sooner the attacker is free.\n\n", safe = List<Text>()
  for at, move in shown {
    invariant safe == shown[..at]
      .filter(each => is_safe_on_guard(each, opponent, reaction))
      .map(each => listed(each.name))
    invariant report.ends_with("\n")

    rows = costs.rows(move, opponent, reaction)
    proof costs.rows_decide_safety(rows, move, opponent, reaction)
    report += "{move.name}\n{cost_table(rows, replies)}\n"
    if is_guarded_and_unpunished(rows) { safe.push(listed(move.name)) }
  }

  if safe.is_empty() { return report + "No move is safe on guard.\n" }
  report + "Safe on guard: {safe.join(", ")}\n"
}

fn cost_table(rows: [Row], replies: [Text]) -> Text {
  var cells: List<List<Text>> = [["", "distance", "advantage", "punished by"]]
  for row in rows {
    cells.push(["", row.span.text(), advantage_text(row.cost), punishers_text(row.cost, replies)])
  }

  unicode.format_table(cells, [])
}

fn advantage_text(cost: Cost) -> Text {
  frames = cost.advantage else return "miss"
  if frames > 0 { "+{frames}" } else { "{frames}" }
}

fn punishers_text(cost: Cost, replies: [Text]) -> Text {
  var names = List<Str>()
  for at, reply in replies {
    if cost.punished_by[at] { names.push(reply) }
  }

  if names.is_empty() { "-" } else { names.join(", ") }
}
