// Shows that two sets with the same distances are equal.
part of distances

// There's only one way to keep a set, so `==` compares the distances in it.
pub proof fn same_members_are_equal(a: Distances, b: Distances) {
  require every d in 0..endless { a.has(d) == b.has(d) }
  claim a == b

  first_spans_are_equal(a, b, min(a.spans.size, b.spans.size))
  prove if a.spans.size > b.spans.size { a.has(a.spans[b.spans.size].from) }
  prove if b.spans.size > a.spans.size { b.has(b.spans[a.spans.size].from) }
}

proof fn first_spans_are_equal(a: Distances, b: Distances, count: Int) {
  require every d in 0..endless { a.has(d) == b.has(d) }
  require 0 <= count <= min(a.spans.size, b.spans.size)
  claim every i in 0..count { a.spans[i] == b.spans[i] }

  if count > 0 {
    first_spans_are_equal(a, b, count - 1)
    x = a.spans[count - 1]
    y = b.spans[count - 1]
    prove a.has(x.from) and b.has(y.from)
    prove not a.has(x.until) and not b.has(y.until)
  }
}
