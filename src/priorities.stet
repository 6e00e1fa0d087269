// Who wins when both fighters strike on the same frame.
import ./contact { Outcome }
import ./moves { Move }

// Both moves have a priority, and this one's is higher, or it's equal and this one started first.
// `lead` is how many frames sooner it started.
pub spec fn prevails(move: Move, other: Move, lead: Int) -> Bool {
  move.priority is some(own)
    and other.priority is some(theirs)
    and (own > theirs or (own == theirs and lead > 0))
}

// `delay` is how many frames later the right move starts.
pub fn tiebreak(left: Move, right: Move, delay: Int) -> Outcome {
  claim (result == :left) == prevails(left, right, delay)
  claim (result == :right) == prevails(right, left, -delay)
  claim result != :miss

  (some(on_left), some(on_right)) = (left.priority, right.priority) else return :trade
  if on_left != on_right {
    return if on_left > on_right { :left } else { :right }
  }

  // If neither started first, a win for one side wouldn't survive swapping the fighters.
  if delay > 0 { :left } else if delay < 0 { :right } else { :trade }
}

// The two moves differ in nothing but their priorities.
pub spec fn is_same_but_for_priority(a: Move, b: Move) -> Bool {
  a.before == b.before and a.poses == b.poses and a.after == b.after
}
