// Lays out a pairing's outcomes for the terminal.
import unicode
import ./moves { Move }
import ./timings { Timing }

pub fn pairing(left: Move, right: Move) -> Text {
  rows = timings.timings(left, right)
  "{left.name} (left) against {right.name} (right)\n"
    + "The delay is how many frames later the right one starts. Distances are in pixels.\n\n"
    + exact_table(rows)
}

fn exact_table(rows: [Timing]) -> Text {
  var cells: List<List<Text>> = [["delay", "left wins", "trade", "right wins", "miss"]]
  for row in rows {
    found = row.outcomes
    cells.push([
      label(row),
      found.left.text(),
      found.trade.text(),
      found.right.text(),
      found.miss.text(),
    ])
  }

  unicode.format_table(cells, [])
}

fn label(row: Timing) -> Text {
  match (row.first, row.last) {
    (none, none) => "any"
    (none, some(last)) => "{last} or less"
    (some(first), none) => "{first} or more"
    (some(first), some(last)) => if first == last { "{first}" } else { "{first} to {last}" }
  }
}
