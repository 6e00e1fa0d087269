// What a designer can rely on about punishing.
part of costs

// A reply that punishes while either move lacks a priority still does under any priorities.
pub proof fn priorities_take_no_punish_away(
  move: Move,
  reply: Move,
  new_move: Move,
  new_reply: Move,
  reaction: Int,
  distance: Int,
) {
  require move.priority is none or reply.priority is none
  require is_same_but_for_priority(move, new_move), is_same_but_for_priority(reply, new_reply)
  require punishes(move, reply, reaction, distance)
  claim punishes(new_move, new_reply, reaction, distance)
}
