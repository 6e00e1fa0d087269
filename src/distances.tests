// The set of the distances at which `members` is true.
fn set_of(members: [Bool]) -> Distances {
  var set = Distances()
  for distance, is_member in members {
    if is_member { set.append(Span { from: distance, until: distance + 1 }) }
  }

  set
}

test "a set has just the distances that were added" (members: List<Bool>) {
  set = set_of(members)
  for distance in 0..members.size + 2 {
    expect set.stretch_from(distance).holds == (members.get(distance) == true)
  }
}

test "spans that touch are joined, and both ends are written" {
  var set = set_of([true, true, true, false, true])
  expect set.text() == "0-2, 4"
  set.append(Span { from: 9, until: endless })
  expect set.text() == "0-2, 4, 9+"
  expect Distances().text() == "-"
}
