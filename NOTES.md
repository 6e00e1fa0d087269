# Notes

## Open questions
None.

## Rules that must always hold
1. Every whole-pixel distance has exactly one outcome, for a given pairing and timing.
2. That outcome is what I'd see by playing the two moves frame by frame from that distance. Only the
   earliest contact decides it. If both strike on that frame it's a trade, unless both moves have a
   priority. Then the higher wins, or between equals the one that started first. Equal priorities
   that start on the same frame trade.
3. Swapping the fighters and mirroring the stage swaps the winner and changes nothing else.
4. Nobody is struck on a frame on which they're invulnerable.
5. Every relative start time is in exactly one row, and neighboring rows differ in their outcomes.
6. Every gap in a move's reach is pointed out, however narrow, and nothing else is called a gap.
7. A move is listed as having no answer just when it has none, and a reply is offered as an answer
   just when it wins inside the move's reach before the move is over.
8. A move's frames are just those that its file's entries describe.
9. Every starting distance is in exactly one of a move's `punish` rows, and a reply is listed there
   just when it punishes, as I'd see by playing it frame by frame, turn included.
10. A move is guarded at just the distances in its reach.
11. Stuns and pushes change nothing that `chart`, `reach` or `answers` prints.
12. Differing names of ASCII letters and digits are different moves, and are listed unquoted.
13. Priorities only ever turn a trade into a win. Every other win, and every miss, stays as it was,
    and so do a move's reach and advantage.
14. Files with no priorities have just the charts, reaches and advantages that they had before there
    were priorities.

## Other rules
- An answer is a reply that starts on the same frame or later, and wins outright before frame N of
  an N-frame move, counting from 0, from a distance in the move's reach. A trade, a dodge, a later
  win and a hit from outside that reach aren't answers. One distance is enough to keep a move off
  the closing list, and only its own lines show where it's unanswered.
- A move's reach is the starting distances at which it hits an opponent who stands still. A gap is a
  miss with hits both nearer and farther, so a miss at point-blank range isn't one.
- A move that can't hit a standing opponent has no reach, even if it would hit one who jumps. It may
  still answer or punish another move. If it has a striking box, `answers` names it under "Not
  judged", just above the last line, and no other closing list does. An empty `stance` is allowed,
  and no move has any reach against it.
- Outside a move, a fighter stands in their stance, and can be struck there. After the move they
  stand on the ground, as far forward or back as it took them. So a move that ends in the air lands
  at once, with no warning.
- Bodies don't block each other. Distances start at 0, the stage has no walls, and fighters pass
  through each other. The only one who ever turns around is an opponent who replies in `punish`.
- Two boxes that strike don't clash. Only a strike on a box that can be struck is a contact.
- Only the positions on each frame count, so a fast move can skip over its target between frames.
- A file needs at least one move, and a move at least one frame. An unknown key is refused.
- `"hurt": null` is the same as leaving `hurt` out. `invulnerable` overrides a frame's own `hurt`.
- `stun` and `push` are refused on an entry with no striking box, even if they're 0. Neither can be
  null. The message names the key.
- A win by priority is an outright win, in `answers` and `punish` too. A reply never starts first,
  so there it needs the higher priority. A strike that's been guarded beats no reply, whatever its
  priority, but a later strike of the same move can.
- A strike is an unbroken run of frames that have striking boxes, however many entries it spans.
  It's guarded on the first frame on which it lands, and is harmless from then on. That frame's
  `push` moves the opponent back once, from the next frame on, and later strikes have to land there.
- The opponent is free on frame C + S + 1, if the last guarded strike lands on frame C with stun S,
  and on frame 0 after a miss. They never reply between two guarded strikes, however long the pause.
- A reply punishes if it can start once the opponent is free, and no sooner than frame `--reaction`,
  and win outright before the move is over. A later strike that would have missed the guard can
  still hit it.
- The opponent turns to start that reply just if the attacker is then past them, even if it loses
  them the punish. That compares the attacker's position on the reply's first frame, after its
  movement, with where the pushes left the opponent, before their own. Level isn't past. A turned
  reply's boxes and movement are mirrored about that place, and it keeps its facing until it ends.
- A move is safe on guard if it's guarded somewhere, and punished nowhere that it's guarded.
- Moves and replies are listed in their file's order.
- A move's name is unique in its file, and is printable text with no space at either end. Names are
  compared as they look, in a file and on the command line: invisible characters, the kind of space
  and how an accent was typed don't count. Case does, and so does a letter's alphabet.
- A list of moves has commas between the names, so a name with a comma or a double quote is written
  there in quotes, as in JSON. Among the replies that punish, so is a name that looks like a single
  `-`, U+2010 to U+2015 or U+2212. Those are all still different names.
- Nothing is printed if a file or a move's name is refused. Lost output exits with 101.
