import ./samples { punch }

test "the table has a row for each run of delays" {
  expect exact_table(timings.timings(punch("jab", 2, 30), punch("kick", 5, 60))) == """
    delay       left wins  trade  right wins  miss
    -4 or less  -          -      0-69        70+
    -3          -          0-39   40-69       70+
    -2 or more  0-39       -      40-69       70+

    """
}
