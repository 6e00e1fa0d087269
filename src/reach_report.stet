// Lays out what `reach` prints.
import unicode
import ./closing_lines { fault_line, verdict }
import ./fighters { Fighter }
import ./move_names { listed }
import ./reach { has_gap, reach }

pub fn reach_report(fighter: Fighter, opponent: Fighter) -> Text {
  spec gapped = fighter.moves.filter(move => has_gap(move, opponent.stance))
  claim result.ends_with("\n{fault_line("a gap", gapped)}\n")

  var cells: List<List<Text>> = [["move", "reach", "gaps"]], with_gaps = List<Text>()
  for at, move in fighter.moves {
    invariant with_gaps == fighter.moves[..at]
      .filter(each => has_gap(each, opponent.stance))
      .map(each => listed(each.name))

    found = reach(move, opponent.stance)
    gaps = found.gaps()
    prove gaps.is_empty() == not has_gap(move, opponent.stance)
    cells.push([move.name, found.text(), gaps.text()])
    if not gaps.is_empty() { with_gaps.push(listed(move.name)) }
  }

  "A move's reach is the distances from which it hits an opponent who stands still.\n\n"
    + unicode.format_table(cells, [])
    + "\n{verdict("a gap", with_gaps)}\n"
}
