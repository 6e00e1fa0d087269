# Notes

## Open questions
None.

## Rules that must always hold
1. Every whole-pixel distance has exactly one outcome, for a given pairing and timing.
2. That outcome is what I'd see by playing the two moves frame by frame from that distance. Only the
   earliest contact decides it. If both strike on that frame it's a trade, unless both moves have a
   priority. Then the higher wins, or between equals the one that started first. Equal priorities
   that start on the same frame trade.
3. Swapping the fighters and mirroring the stage swaps the winner and changes nothing else.
4. Nobody is struck on a frame on which they're invulnerable, even if it has its own `hurt`.
5. Every relative start time is in exactly one row, and neighboring rows differ in their outcomes.
6. Every gap in a move's reach is pointed out, however narrow, and nothing else is called a gap, not
   even a miss at point-blank range.
7. A reply is offered as an answer just when it can start with a delay of `--reaction` or more, and
   win outright before frame N of an N-frame move, counting from 0, from a distance in the move's
   reach. A trade, a dodge, a later win and a hit from outside that reach aren't answers. A move is
   listed as having no answer just when it has a reach, and no answer at any distance in it.
8. A move's frames are just those that its file's entries describe.
9. Every starting distance is in exactly one of a move's `punish` rows. A reply is listed there just
   when it can start once the opponent is free, and no sooner than frame `--reaction`, and win
   outright before the move is over. That's as I'd see by playing it frame by frame, turn included,
   so a later strike that would have missed the guard can still hit it.
10. A move is guarded at just the distances in its reach.
11. Stuns and pushes change nothing that `chart`, `reach` or `answers` prints.
12. Differing names of ASCII letters and digits are different moves, and are listed unquoted.
13. Priorities only ever turn a trade into a win. Every other win, and every miss, stays as it was,
    and so do a move's reach and advantage.

## Other rules
### The stage
- Outside a move, a fighter stands on the ground, as far forward or back as it took them. So a move
  that ends in the air lands at once, with no warning.
- Bodies don't block each other. Distances start at 0, the stage has no walls, and fighters pass
  through each other.
- Two boxes that strike don't clash. Only a strike on a box that can be struck is a contact.
- Only the positions on each frame count, so a fast move can skip over its target between frames.
- A move that has no reach may still answer or punish another move.

### Guarding and replying
- A strike is an unbroken run of frames that have striking boxes, however many entries it spans.
  It's guarded on the first frame on which it lands, and is harmless from then on. That frame's
  `push` moves the opponent back once, from the next frame on, and later strikes have to land there.
- The opponent is free on frame C + S + 1, if the last guarded strike lands on frame C with stun S,
  and on frame 0 after a miss.
- A reply never starts first, so it only wins by priority if its own is the higher. A strike that's
  been guarded beats no reply, whatever its priority, but a later strike of the same move can.
- Whether the opponent turns depends on the attacker's position on the reply's first frame, after
  its movement, and on where the pushes left the opponent, before their own movement. Level isn't
  past. A turned reply's boxes and movement are mirrored about that place, and it keeps its facing
  until it ends.

### Files
- A file needs at least one move, and a move at least one frame. An unknown key is refused.
- An empty `stance` is allowed, and no move has any reach against it.
- `"hurt": null` is the same as leaving `hurt` out. `priority`, `stun` and `push` can't be null.
- Even a `stun` or a `push` of 0 is refused on an entry with no striking box. The message names the
  key, as it does for a null.
- A move's name is unique in its file, and is printable text with no space at either end. Names are
  compared as they look, in a file and on the command line: invisible characters, the kind of space
  and how an accent was typed don't count. Case does, and so does a letter's alphabet.

### Output
- Moves and replies are listed in their file's order.
- The "Not judged" line is just above the last line of `answers`, and is left out if it would name
  no move. A move that it names is in no other closing list.
- A list of moves has commas between the names, so a name with a comma or a double quote is written
  there in quotes, as in JSON. Among the replies that punish, so is a name that looks like a single
  `-`, U+2010 to U+2015 or U+2212. Those are all still different names.
- Nothing is printed if a file or a move's name is refused. Lost output exits with 101.
