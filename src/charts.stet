// Lays out a pairing's outcomes for the terminal.
import unicode
import ./contact { Outcome }
import ./distances { endless }
import ./moves { Move }
import ./pairing { Outcomes }
import ./timings { Timing }

const max_columns = 60
const columns_per_tick = 10

// Marks a column that has a whole interval inside it, which would otherwise be invisible.
const hidden_mark = '*'

pub fn pairing_report(left: Move, right: Move) -> Text {
  rows = timings.timings(left, right)
  "{left.name} (left) against {right.name} (right)\n"
    + "The delay is how many frames later the right one starts. Distances are in pixels.\n\n"
    + range_chart(rows)
    + "\n"
    + exact_table(rows)
}

table mark(outcome: Outcome) -> u8 {
  :left  => 'L'
  :right => 'R'
  :trade => '='
  :miss  => '.'
}

// How many pixels each column stands for, and how many columns there are.
data Scale { pixels: Int, columns: Int }

// Picks the finest round scale that shows everything up to `farthest`, and a column beyond it.
fn scale_for(farthest: Int) -> Scale {
  // The last column starts where everything misses, so no contact falls off the chart.
  claim (result.columns - 1) * result.pixels >= farthest
  claim result.pixels >= 1 and result.columns <= max_columns

  var power = 1
  loop {
    for pixels in [power, 2 * power, 3 * power, 4 * power, 5 * power] {
      columns = farthest.ceil_div(pixels) + 1
      if columns <= max_columns {
        return Scale { pixels, columns: columns.round_up(columns_per_tick) }
      }
    }

    power *= 10
  }
}

// Returns the distance from which everything misses.
fn out_of_range(found: Outcomes) -> Int {
  (found.miss.spans.last() else panic("moves always miss from far enough away")).from
}

fn range_chart(rows: [Timing]) -> Text {
  farthest = rows.map(row => out_of_range(row.outcomes)).max() else panic("there's always a timing")
  scale = scale_for(farthest)
  var cells: List<List<Text>> = [["delay", axis(scale)]]
  for row in rows { cells.push([label(row), bar(row.outcomes, scale)]) }

  var legend = "L left wins  R right wins  = trade  . miss"
  if cells.any(row => row[1].has(hidden_mark)) { legend += "  * finer detail below" }
  unicode.format_table(cells, []) + "{legend}\n"
}

// Each number starts above the column that it measures.
fn axis(scale: Scale) -> Text {
  var line = ""
  for column in 0..scale.columns by columns_per_tick {
    // A number that's too long for its place takes the next one's too.
    if line.size < column or column == 0 { line = "{line.pad_end(column)}{column * scale.pixels}" }
  }

  line
}

// Each column shows the outcome at its nearest distance.
fn bar(found: Outcomes, scale: Scale) -> Text {
  var marks = List.filled(scale.columns, mark(:miss)), hidden = List<Int>()
  for outcome in Outcome.all {
    for span in found.of(outcome).spans {
      first = span.from.ceil_div(scale.pixels)
      end = if span.until == endless { scale.columns } else { span.until.ceil_div(scale.pixels) }
      if first == end { hidden.push(first - 1) }
      for column in first..end { marks[column] = mark(outcome) }
    }
  }

  for column in hidden { marks[column] = hidden_mark }
  marks.into_text() else panic("the marks are ASCII")
}

fn exact_table(rows: [Timing]) -> Text {
  var cells: List<List<Text>> = [["delay", "left wins", "trade", "right wins", "miss"]]
  for row in rows {
    found = row.outcomes
    cells.push([
      label(row),
      found.left.text(),
      found.trade.text(),
      found.right.text(),
      found.miss.text(),
    ])
  }

  unicode.format_table(cells, [])
}

fn label(row: Timing) -> Text {
  match (row.first, row.last) {
    (none, none) => "any"
    (none, some(last)) => "{last} or less"
    (some(first), none) => "{first} or more"
    (some(first), some(last)) => if first == last { "{first}" } else { "{first} to {last}" }
  }
}
