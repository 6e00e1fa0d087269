# Reviews

## 2027-01-09, of a8dfd10: no bug found

### What was tried
- 2,000 random fighters, most against a second file, with priorities, stuns, pushes and reactions.
  Every result of all four commands, and each drawn chart, matched a separate pixel-by-pixel model.
- About 30 spellings of `priority`, and wrong, repeated and misplaced keys. Files that were empty,
  cut short, doubled, nested, in UTF-16, with a byte order mark, behind a link or piped in.
- Names in other scripts, with emoji or invisible characters, or that look like options. The limits
  of `--reaction`, and a closed output.
- 500 moves, 100 boxes on a frame, a move of 1,000 strikes, one of 10,000 frames, and pushes that
  double the rows 20 times (2 million rows in 1.3 s).

### For the owner to decide
Each of these follows README.md or NOTES.md, but could mislead or hold up a designer. The examples
have the stance of examples/karate.json, and run `--against` it unless they name another opponent.
HIT stands for `"hit": [{"x": 0, "y": 50, "w": 55, "h": 10}]`.

1. **Equal priorities that start on the same frame still trade.** Two moves with `"priority": 1` and
   the frames `{}, {HIT}, {"repeat": 5}` trade with each other at 0-69, at delay 0. The ticket says
   that two moves with priorities don't trade, but a win for either side would break SPEC.md's rule
   on swapping. This is NOTES.md's open question, and the trade seems the right reading.
2. **A move that passes through the opponent can be called safe, however slow it is.** Nobody turns
   around, so every reply faces away. `{HIT}, {"repeat": 10, "forward": 30}, {"repeat": 60}` is -70
   on guard, is punished by nothing there, and is listed under "Safe on guard".
3. **So can a move with a long pause between two strikes.** Nobody replies between guarded strikes.
   `{HIT}, {"repeat": 60}, {HIT, "stun": 5}, {"repeat": 3}` is +2 and "Safe on guard", though the
   opponent has 60 frames with no stun, and their jab lands on its fourth.
4. **A move that only hits someone in the air is never listed as having no answer.** For 20
   invulnerable frames that strike at `"y": 95`, `answers` says that the move never hits an opponent
   who stands still, and ends "There are no moves with no answer."
5. **A move that ends in the air lands at once, with no warning.** `{"repeat": 5, "up": 30}, {}`
   ends 150 pixels up, and a jab hits it on the ground on the next frame. So a forgotten descent
   changes the charts silently.
6. **A very long move is slow beside a full roster.** README.md times 100 short moves, and one move
   of 3,000 frames, at 3 s or less each. With the `charge` of test/long.sh added to 100 moves of
   about 40 frames, facing themselves, `answers` took 76 s and `chart` 151 s, while `punish` took
   3 s. It isn't counted as a bug, since that move strikes for 50 seconds on end, and README.md says
   that a pairing's time grows with the square of the frames. A fireball of 600 frames against that
   roster took 3 s.
7. **A key in the wrong place isn't named.** `priority` in a frame, or `stun` beside a move's `name`,
   is refused with a message such as "line 1: the name at column 63 isn't allowed here".
