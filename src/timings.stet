// The outcomes of two moves at every relative start time.
part proofs/timings

import ./contact { Outcome }
import ./distances { endless }
import ./moves { Move }
import ./pairing { Delay, Outcomes, gives, is_clear_before, outcome_on }

// Delays that all have the same outcomes, with both ends included. An end that's none is open.
pub data Timing { first: Delay?, last: Delay?, outcomes: Outcomes }

pub spec fn Timing.covers(self, delay: Int) -> Bool {
  (if @first is some(first) { first <= delay }) and (if @last is some(last) { delay <= last })
}

pub spec fn is_exact(found: Outcomes, left: Move, right: Move, delay: Int) -> Bool {
  every d in 0..endless {
    every outcome: Outcome {
      found.of(outcome).has(d) == gives(left, right, delay, d, outcome)
    }
  }
}

// Each timing starts just after the one before it, and the first and the last are open-ended.
pub spec fn leaves_none_out(rows: [Timing]) -> Bool {
  rows.size > 0
    and rows[0].first is none
    and rows[rows.size - 1].last is none
    and every i in 1..rows.size {
      rows[i - 1].last is some(last) and rows[i].first is some(first) and first == last + 1
    }
}

// The outcome at some distance changes between this delay and the next.
pub spec fn changes_after(left: Move, right: Move, delay: Int) -> Bool {
  any d in 0..endless {
    any outcome: Outcome {
      gives(left, right, delay, d, outcome) != gives(left, right, delay + 1, d, outcome)
    }
  }
}

// Returns the timings in order of delay, with neighbors that have the same outcomes joined.
pub fn timings(left: Move, right: Move) -> List<Timing> {
  claim terminates
  claim never panics
  claim leaves_none_out(result)
  claim every row in result {
    every delay: Delay {
      if row.covers(delay) { is_exact(row.outcomes, left, right, delay) }
    }
  }

  // No row is empty, and each delay is in exactly one row.
  claim every row in result {
    if row.first is some(first) and row.last is some(last) { first <= last }
  }

  claim every delay: Int { result.count(row => row.covers(delay)) == 1 }

  // A row only ends where an outcome changes, so no two neighbors could be joined.
  claim every i in 1..result.size { result[i - 1].outcomes != result[i].outcomes }
  claim every row in result {
    if row.last is some(last) { changes_after(left, right, last) }
  }

  // Once one move is over before the other starts, a longer wait changes nothing.
  earliest = -right.poses.size
  latest = left.poses.size
  var rows = List<Timing>()
  var open = Timing { first: none, last: none, outcomes: pairing.outcomes(left, right, earliest) }
  prove every delay: Delay {
    if delay <= earliest { is_exact(open.outcomes, left, right, delay) }
  } by {
    early_start_changes_nothing(open.outcomes, left, right, delay)
  }

  for delay in earliest + 1..latest + 1 {
    invariant open.last is none and leaves_none_out(rows + [open])
    invariant if open.first is some(first) { first < delay }

    invariant every each: Delay {
      if open.covers(each) and each < delay { is_exact(open.outcomes, left, right, each) }
    }

    // The finished rows have each delay that the open one doesn't, just once.
    invariant every each: Int {
      rows.count(row => row.covers(each)) == if open.covers(each) { 0 } else { 1 }
    }

    // The open row can't be joined to the one before it.
    invariant if rows.size > 0 { rows[rows.size - 1].outcomes != open.outcomes }

    outcomes = pairing.outcomes(left, right, delay)
    if outcomes != open.outcomes {
      proof difference_is_a_change(open.outcomes, outcomes, left, right, delay - 1)
      rows.push(Timing { ..open, last: delay - 1 })
      open = Timing { first: delay, last: none, outcomes }
    }
  }

  prove every delay: Delay {
    if delay >= latest { is_exact(open.outcomes, left, right, delay) }
  } by {
    late_start_changes_nothing(open.outcomes, left, right, delay)
  }

  rows.push(open)
  rows
}
