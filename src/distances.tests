// The set of the distances at which `members` is true.
fn set_of(members: [Bool]) -> Distances {
  var set = Distances()
  for distance, is_member in members {
    if is_member { set.append(Span { from: distance, until: distance + 1 }) }
  }

  set
}

test "a set has just the distances that were added" (members: List<Bool>) {
  set = set_of(members)
  for distance in 0..members.size + 2 {
    expect set.stretch_from(distance).holds == (members.get(distance) == true)
  }
}

test "spans that touch are joined, and both ends are written" {
  var set = set_of([true, true, true, false, true])
  expect set.text() == "0-2, 4"
  set.append(Span { from: 9, until: endless })
  expect set.text() == "0-2, 4, 9+"
  expect Distances().text() == "-"
}

test "two sets combine distance by distance" (pairs: List<(Bool, Bool)>) {
  first = set_of(pairs.map(pair => pair.0))
  second = set_of(pairs.map(pair => pair.1))
  expect first.union(second) == set_of(pairs.map(((a, b)) => a or b))
  expect first.intersection(second) == set_of(pairs.map(((a, b)) => a and b))
  expect first.difference(second) == set_of(pairs.map(((a, b)) => a and not b))
}

test "a gap has members on both sides" {
  expect set_of([false, true, false, true, true, false, false, true]).gaps().text() == "2, 5-6"
  expect set_of([false, true, true, false]).gaps().is_empty()
  expect Distances().gaps().is_empty()
}

test "a set can start at any distance, and have no far end" {
  expect Distances.at_least(0) == Distances().complement()
  expect Distances.at_least(7).text() == "7+"
}

test "the complement runs from 0, and has no far end" {
  expect set_of([false, true, true, false, true]).complement().text() == "0, 3, 5+"
}

test "a shift moves every distance, and leaves an open end open" (members: List<Bool>, pixels: u8) {
  shifted = set_of(List.filled(pixels, false) + members)
  expect set_of(members).shifted(pixels) == shifted
  expect set_of(members).complement().shifted(pixels)
    == shifted.union(set_of(List.filled(pixels, true))).complement()
}
