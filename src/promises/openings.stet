// What a designer can rely on about a reply that wins in time.
part of openings

// With no box made harmless and no turn, such a win is one that a chart shows.
pub proof fn a_win_is_outright(move: Move, reply: Move, start: Size, distance: Int, end: Int) {
  require wins_before(move, reply, 0, start, distance, end), not turns(move, start, distance)
  claim gives(move, reply, start, distance, :right)
  decreases end

  if wins_before(move, reply, 0, start, distance, end - 1) {
    a_win_is_outright(move, reply, start, distance, end - 1)
  }
}
