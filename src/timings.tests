import ./samples { TinyMove, punch }

test "delays with the same outcomes share a row, and the outer rows are open-ended" {
  rows = timings(punch("jab", 2, 30), punch("kick", 5, 60))
  expect rows.map(row => (row.first, row.last))
    == [(none, some(-4)), (some(-3), some(-3)), (some(-2), none)]
  expect rows.map(row => row.outcomes.trade.text()) == ["-", "0-39", "-"]
}

test "each delay is in one row, even long after a move has ended" (
  left: TinyMove,
  right: TinyMove,
) {
  rows = timings(left.move(), right.move())
  expect rows.all(row => (row.first else -99) <= (row.last else 99))
  for i in 1..rows.size { expect rows[i - 1].outcomes != rows[i].outcomes }
  for delay in -12..=12 {
    covering = rows.filter(row => (row.first else delay) <= delay <= (row.last else delay))
    expect covering.map(row => row.outcomes) == [pairing.outcomes(left.move(), right.move(), delay)]
  }
}
