// The last line of a report, which names the moves that it found at fault.
import ./move_names { listed }
import ./moves { Move }

// Just these moves' names, in order.
pub spec fn name_list(moves: [Move]) -> Text { moves.map(move => listed(move.name)).join(", ") }

// The line that names just the moves with a fault. It's kept apart from `verdict`, which it checks.
pub spec fn fault_line(fault: Str, faulty: [Move]) -> Text {
  if faulty.is_empty() {
    "There are no moves with {fault}."
  } else {
    "Moves with {fault}: {name_list(faulty)}"
  }
}

pub fn verdict(fault: Str, names: [Text]) -> Text {
  if names.is_empty() {
    "There are no moves with {fault}."
  } else {
    "Moves with {fault}: {names.join(", ")}"
  }
}
