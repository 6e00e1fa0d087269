import ./samples { Side, TinyMove, model, out_of_reach, punch }

test "the table has a row for each run of delays" {
  expect exact_table(timings.timings(punch("jab", 2, 30), punch("kick", 5, 60))) == """
    delay       left wins  trade  right wins  miss
    -4 or less  -          -      0-69        70+
    -3          -          0-39   40-69       70+
    -2 or more  0-39       -      40-69       70+

    """
}

test "the chart draws the same rows to scale" {
  expect range_chart(timings.timings(punch("jab", 2, 30), punch("kick", 5, 60))) == """
    delay       0         20        40        60
    -4 or less  RRRRRRRRRRRRRRRRRRRRRRRRRRRRRRRRRRR.....
    -3          ====================RRRRRRRRRRRRRRR.....
    -2 or more  LLLLLLLLLLLLLLLLLLLLRRRRRRRRRRRRRRR.....
    L left wins  R right wins  = trade  . miss

    """
}

test "an interval that's narrower than a column is marked" {
  found = pairing.outcomes(punch("jab", 0, 31), punch("kick", 1, 32), 0)
  expect found.right.text() == "41"
  expect bar(found, Scale { pixels: 10, columns: 7 }) == "LLLL*.."
}

test "a chart that hides an interval says so in its legend" {
  chart = range_chart(timings.timings(punch("jab", 0, 991), punch("kick", 1, 992)))
  expect chart.contains("L*.")
  expect chart.ends_with("= trade  . miss  * finer detail below\n")
}

test scale_for {
  0                 => Scale { pixels: 1, columns: 10 }
  59                => Scale { pixels: 1, columns: 60 }
  60                => Scale { pixels: 2, columns: 40 }
  119               => Scale { pixels: 3, columns: 50 }
  295               => Scale { pixels: 5, columns: 60 }
  296               => Scale { pixels: 10, columns: 40 }
  2_000_000_000_000 => Scale { pixels: 40_000_000_000, columns: 60 }
}

test "long numbers on the axis don't run together" {
  expect axis(Scale { pixels: 100_000_000, columns: 40 })
    == "0         1000000000          3000000000"
}

test "each column has the outcome at its first distance, or says that it hides one" (
  left: TinyMove,
  right: TinyMove,
  pixels: Side,
) {
  marks =
    bar(pairing.outcomes(left.move(), right.move(), 0), Scale { pixels, columns: out_of_reach + 1 })
  for column, shown in marks.bytes {
    names = List.filled_by(pixels + 1, at => model(left, right, 0, column * pixels + at))
    changes = List.filled_by(pixels, at => names[at] != names[at + 1]).count(is_change => is_change)
    outcome = Outcome.from_name(names[0]) else panic("the model names an outcome")
    expect shown == if changes > 1 { '*' } else { mark(outcome) }
  }
}
