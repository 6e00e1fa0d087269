// Who strikes first over several frames, at every distance at once.
import ./contact { Outcome, frame_outcome, strikes }
import ./distances { Distances, endless }
import ./moves { Pose }

// The distances from which each fighter strikes, on the earliest frame that has a contact there.
pub data Exchange { by_left: Distances, by_right: Distances }

pub spec fn Exchange.outcome_at(self, distance: Int) -> Outcome {
  if @by_left.has(distance) {
    if @by_right.has(distance) { :trade } else { :left }
  } else {
    if @by_right.has(distance) { :right } else { :miss }
  }
}

// The exchange on a single frame.
pub fn Exchange.new(left: Pose, right: Pose) -> Exchange {
  claim every d in 0..endless { result.outcome_at(d) == frame_outcome(left, right, d) }

  Exchange { by_left: strikes(left, right), by_right: strikes(right, left) }
}

// The distances from which the left fighter wins outright.
pub fn Exchange.left_wins(self) -> Distances {
  claim every d: Int { result.has(d) == (@outcome_at(d) == :left) }

  @by_left.difference(@by_right)
}

// The distances from which the right fighter wins outright.
pub fn Exchange.right_wins(self) -> Distances {
  claim every d: Int { result.has(d) == (@outcome_at(d) == :right) }

  @by_right.difference(@by_left)
}

// Gives this outcome to the distances from which both strike.
pub fn Exchange.settled(take self, tie: Outcome) -> Exchange {
  proved require tie != :miss
  claim every d: Int {
    result.outcome_at(d)
      == if (old self).outcome_at(d) == :trade { tie } else { (old self).outcome_at(d) }
  }

  if tie == :left { @by_right = @right_wins() }
  if tie == :right { @by_left = @left_wins() }
  self
}

// A later strike only counts where its fighter hasn't already been struck.
fn Exchange.followed_by(self, later: Exchange) -> Exchange {
  claim every d: Int {
    result.outcome_at(d)
      == if @outcome_at(d) == :miss { later.outcome_at(d) } else { @outcome_at(d) }
  }

  Exchange {
    by_left: @by_left.union(later.by_left.difference(@by_right)),
    by_right: @by_right.union(later.by_right.difference(@by_left)),
  }
}

// The outcome of the first of these exchanges that has a contact at this distance.
pub spec fn first_contact(exchanges: [Exchange], distance: Int) -> Outcome {
  last = exchanges.last() else return :miss
  earlier = first_contact(exchanges[..exchanges.size - 1], distance)
  if earlier == :miss { last.outcome_at(distance) } else { earlier }
}

// Joins exchanges that happen in this order. It works in rounds, as a merge sort does, since adding
// them one at a time would go over all the earlier intervals again for each.
pub fn join(take exchanges: List<Exchange>) -> Exchange {
  claim every d: Int { result.outcome_at(d) == first_contact(old exchanges, d) }

  while exchanges.size > 1 {
    // A round halves the list, and changes no distance's first contact.
    invariant every d: Int {
      first_contact(exchanges, d) == first_contact(old exchanges, d)
    }

    decreases exchanges.size

    exchanges = join_pairs(exchanges)
  }

  exchanges.pop() else Exchange { by_left: Distances(), by_right: Distances() }
}

fn join_pairs(exchanges: [Exchange]) -> List<Exchange> {
  claim result.size == (exchanges.size + 1) / 2
  claim every d: Int { first_contact(result, d) == first_contact(exchanges, d) }

  var joined = List<Exchange>()
  for pair in 0..exchanges.size / 2 {
    invariant every d: Int {
      first_contact(joined, d) == first_contact(exchanges[..2 * pair], d)
    }

    joined.push(exchanges[2 * pair].followed_by(exchanges[2 * pair + 1]))
  }

  if exchanges.size % 2 == 1 { joined.push(exchanges[exchanges.size - 1]) }
  joined
}
