# Notes

## Open questions
SPEC.md is silent on these. Each says what the program does today.

- **What is an answer?** Nearly any move loses to one that starts long before it. So an answer is a
  move that starts on the same frame or later, and wins outright, from a distance at which the first
  move would have hit a fighter who stood still. A trade, a dodge and a hit from outside that reach
  aren't answers. One distance is enough to keep a move off the closing list, and only its own lines
  show where it's unanswered.
- **What is a move's reach?** The starting distances at which it hits an opponent who stands still.
  A gap is a miss with hits both nearer and farther, so a miss at point-blank range isn't one.
- **What about a move that can't hit a standing opponent?** It has no reach, so neither closing list
  names it, though it may still be an answer to another move. That suits a backstep, but it also
  leaves out a strike that only hits someone who jumps. An empty `stance` is allowed, and no move
  has any reach against it.
- **What does a fighter do outside a move?** They stand in their stance, and can be struck there.
  After the move they stand on the ground, as far forward or back as it took them. So a move that
  ends in the air lands at once, with no warning.
- **Do bodies block each other?** No. Distances start at 0, the stage has no walls, and fighters pass
  through each other without turning around.

## Rules that must always hold
1. Every whole-pixel distance has exactly one outcome, for a given pairing and timing.
2. That outcome is what I'd see by playing the two moves frame by frame from that distance. Only the
   earliest contact decides it, and it's a trade just when both strike on that frame.
3. Swapping the fighters and mirroring the stage swaps the winner and changes nothing else.
4. Nobody is struck on a frame on which they're invulnerable.
5. Every relative start time is in exactly one row, and neighboring rows differ in their outcomes.
6. Every gap in a move's reach is pointed out, however narrow, and nothing else is called a gap.
7. A move is listed as having no answer just when it has none, and a reply is offered as an answer
   just when it works.
8. A move's frames are just those that its file's entries describe.

## Other rules
- Two boxes that strike don't clash. Only a strike on a box that can be struck is a contact.
- Only the positions on each frame count, so a fast move can skip over its target between frames.
- A file needs at least one move, and a move at least one frame. An unknown key is refused.
- `"hurt": null` is the same as leaving `hurt` out. `invulnerable` overrides a frame's own `hurt`.
- Moves and answers are listed in their file's order.
- A move's name is unique in its file, and is printable text with no space at either end. Names are
  compared as they look, in a file and on the command line: invisible characters, the kind of space
  and how an accent was typed don't count. Case does, and so does a letter's alphabet.
- A list of moves has commas between the names, so a name with a comma or a double quote is written
  there in quotes, as in JSON.
- Nothing is printed if a file or a move's name is refused. Lost output exits with 101.
