// Lays out the findings about all of a fighter's moves.
import unicode
import ./fighters { Fighter }
import ./reach { reach }

pub fn reach_report(fighter: Fighter, opponent: Fighter) -> Text {
  var cells: List<List<Text>> = [["move", "reach", "gaps"]], with_gaps = List<Text>()
  for move in fighter.moves {
    found = reach(move, opponent.stance)
    gaps = found.gaps()
    cells.push([move.name, found.text(), gaps.text()])
    if not gaps.is_empty() { with_gaps.push(move.name) }
  }

  "A move's reach is the distances from which it hits an opponent who stands still.\n\n"
    + unicode.format_table(cells, [])
    + "\n{verdict("a gap", with_gaps)}\n"
}

fn verdict(fault: Str, names: [Text]) -> Text {
  if names.is_empty() { "No move has {fault}." } else { "Moves with {fault}: {names.join(", ")}" }
}
