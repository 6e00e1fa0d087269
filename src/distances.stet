// Sets of whole-pixel distances, kept as intervals.
part proofs/distances

// Stands for the far end of an interval that has none. It's beyond anything that a move can reach.
pub const endless = 1 << 62

pub type Distance = Int where 0 <= it <= endless

// The distances from `from` up to, but not including, `until`.
pub data Span { from: Distance, until: Distance } where from < until

// A yes-or-no fact about one distance, which stays the same up to, but not including, `until`.
pub data Stretch { holds: Bool, until: Distance }

pub type Distances { pub readonly spans: List<Span> = [] }
  // The spans are in order, and none overlap or touch, so each is as long as it can be.
  claim every j in 0..@spans.size {
    every i in 0..j { @spans[i].until < @spans[j].from }
  }

pub Distances is Equal

pub fn Distances.new() -> Distances {
  claim result.spans.is_empty()

  Distances {}
}

// This distance, and every one that's farther.
pub fn Distances.at_least(nearest: Distance) -> Distances {
  require nearest < endless
  claim every d: Int { result.has(d) == (nearest <= d < endless) }

  Distances { spans: [Span { from: nearest, until: endless }] }
}

pub spec fn Distances.has(self, distance: Int) -> Bool {
  any span in @spans { span.from <= distance < span.until }
}

// Adds a span that's beyond all the others.
pub fn Distances.append(edit self, span: Span) {
  proved require every earlier in @spans { earlier.until <= span.from }
  claim every earlier in @spans { earlier.until <= span.until }
  claim every d: Int {
    @has(d) == ((old self).has(d) or span.from <= d < span.until)
  }

  if @spans.last() is some(last) and last.until == span.from {
    @spans[@spans.size - 1] = Span { from: last.from, until: span.until }
  } else {
    @spans.push(span)
  }
}

// Says whether the set has this distance, and where that next changes.
pub fn Distances.stretch_from(self, distance: Distance) -> Stretch {
  require distance < endless
  claim result.until > distance
  claim every d in distance..result.until { @has(d) == result.holds }

  at = @spans.partition_point(span => span.until <= distance)
  span = @spans.get(at) else return Stretch { holds: false, until: endless }
  if distance < span.from { return Stretch { holds: false, until: span.from } }
  Stretch { holds: true, until: span.until }
}

type Operation = union | intersection | difference

// Says whether a distance is in the result, from whether it's in each of the two sets.
fn Operation.keeps(self, in_first: Bool, in_second: Bool) -> Bool {
  match self {
    :union => in_first or in_second
    :intersection => in_first and in_second
    :difference => in_first and not in_second
  }
}

fn combine(first: Distances, second: Distances, operation: Operation) -> Distances {
  claim every d: Int {
    result.has(d) == operation.keeps(first.has(d), second.has(d))
  }

  var combined = Distances(), from: Distance = 0
  while from < endless {
    a = first.stretch_from(from)
    b = second.stretch_from(from)
    until = min(a.until, b.until)
    if operation.keeps(a.holds, b.holds) { combined.append(Span { from, until }) }
    from = until
  }

  combined
}

pub fn Distances.union(self, other: Distances) -> Distances {
  claim every d: Int { result.has(d) == (@has(d) or other.has(d)) }

  combine(self, other, :union)
}

pub fn Distances.intersection(self, other: Distances) -> Distances {
  claim every d: Int { result.has(d) == (@has(d) and other.has(d)) }

  combine(self, other, :intersection)
}

pub fn Distances.difference(self, other: Distances) -> Distances {
  claim every d: Int { result.has(d) == (@has(d) and not other.has(d)) }

  combine(self, other, :difference)
}

pub fn Distances.complement(self) -> Distances {
  claim every d in 0..endless { result.has(d) == not @has(d) }

  Distances.at_least(0).difference(self)
}

// Returns the set with each of its distances this much farther.
pub fn Distances.shifted(self, pixels: Distance) -> Distances {
  claim every d in 0..endless { result.has(d) == @has(d - pixels) }

  var moved = Distances(), from = pixels
  while from < endless {
    stretch = @stretch_from(from - pixels)
    until = if stretch.until < endless - pixels { stretch.until + pixels } else { endless }
    if stretch.holds { moved.append(Span { from, until }) }
    from = until
  }

  moved
}

// Returns the distances that the set lacks, though it has both a nearer and a farther one.
pub fn Distances.gaps(self) -> Distances {
  claim every d: Int {
    result.has(d)
      == (not @has(d)
        and (any near: Int { near < d and @has(near) })
        and (any far: Int { far > d and @has(far) }))
  }

  [nearest, ..] = @spans else return Distances()
  farthest = @spans[@spans.size - 1]
  prove @has(nearest.from) and @has(farthest.until - 1)
  Distances { spans: [Span { from: nearest.from, until: farthest.until }] }.difference(self)
}

pub fn Distances.is_empty(self) -> Bool {
  claim result == every d: Int { not @has(d) }

  prove if @spans.size > 0 { @has(@spans[0].from) }
  @spans.is_empty()
}

// Writes the set with both ends of each interval included, as in "0-39, 42, 60+".
pub fn Distances.text(self) -> Text {
  if @spans.is_empty() { "-" } else { @spans.map(span => span.text()).join(", ") }
}

pub fn Span.text(self) -> Text {
  last = @until - 1
  if @until == endless { "{@from}+" } else if last == @from { "{last}" } else { "{@from}-{last}" }
}
