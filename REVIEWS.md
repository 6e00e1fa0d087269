# Reviews

## 2027-01-09, of a8dfd10: no bug found

### What was tried
- 2,000 random fighters, most against a second file, with priorities, stuns, pushes and reactions.
  Every result of all four commands, and each drawn chart, matched a separate pixel-by-pixel model.
- About 30 spellings of `priority`, and wrong, repeated and misplaced keys. Files that were empty,
  cut short, doubled, nested, in UTF-16, with a byte order mark, behind a link or piped in.
- Names in other scripts, with emoji or invisible characters, or that look like options. The limits
  of `--reaction`, and a closed output.
- 500 moves, 100 boxes on a frame, a move of 1,000 strikes, one of 10,000 frames, and pushes that
  double the rows 20 times (2 million rows in 1.3 s).

### For the owner to decide
Each of these follows README.md or NOTES.md, but could mislead or hold up a designer. The examples
have the stance of examples/karate.json, and run `--against` it unless they name another opponent.
HIT stands for `"hit": [{"x": 0, "y": 50, "w": 55, "h": 10}]`.

1. **Equal priorities that start on the same frame still trade.** Two moves with `"priority": 1` and
   the frames `{}, {HIT}, {"repeat": 5}` trade with each other at 0-69, at delay 0. The ticket says
   that two moves with priorities don't trade, but a win for either side would break SPEC.md's rule
   on swapping. This is NOTES.md's open question, and the trade seems the right reading.
2. **A move that passes through the opponent can be called safe, however slow it is.** Nobody turns
   around, so every reply faces away. `{HIT}, {"repeat": 10, "forward": 30}, {"repeat": 60}` is -70
   on guard, is punished by nothing there, and is listed under "Safe on guard".
3. **So can a move with a long pause between two strikes.** Nobody replies between guarded strikes.
   `{HIT}, {"repeat": 60}, {HIT, "stun": 5}, {"repeat": 3}` is +2 and "Safe on guard", though the
   opponent has 60 frames with no stun, and their jab lands on its fourth.
4. **A move that only hits someone in the air is never listed as having no answer.** For 20
   invulnerable frames that strike at `"y": 95`, `answers` says that the move never hits an opponent
   who stands still, and ends "There are no moves with no answer."
5. **A move that ends in the air lands at once, with no warning.** `{"repeat": 5, "up": 30}, {}`
   ends 150 pixels up, and a jab hits it on the ground on the next frame. So a forgotten descent
   changes the charts silently.
6. **A very long move is slow beside a full roster.** README.md times 100 short moves, and one move
   of 3,000 frames, at 3 s or less each. With the `charge` of test/long.sh added to 100 moves of
   about 40 frames, facing themselves, `answers` took 76 s and `chart` 151 s, while `punish` took
   3 s. It isn't counted as a bug, since that move strikes for 50 seconds on end, and README.md says
   that a pairing's time grows with the square of the frames. A fireball of 600 frames against that
   roster took 3 s.
7. **A key in the wrong place isn't named.** `priority` in a frame, or `stun` beside a move's `name`,
   is refused with a message such as "line 1: the name at column 63 isn't allowed here".

## 2027-01-09, of 85ab22c: no bug found

The code is that of the review above, so this one looked elsewhere.

### What was tried
- 150 random pairs of files, with moves of up to 84 frames and boxes of up to 700 million pixels.
  A separate frame-by-frame model agreed with `chart` and `punish` at both ends of every interval,
  about 72,000 points in all, and with the charts' scales and a sample of their columns.
- The two promises that nothing else changed, against builds of the older commits. Without
  priorities, those files gave the same bytes as f2b0484 in all four commands. With stuns and
  pushes, `chart`, `reach` and `answers` gave what efb9ca0 gives without them.
- About 50 odd files: nulls, nested lists, escaped and repeated keys, fractions, numbers past 64
  bits and lists 100,000 deep. Each was read rightly or refused, just as f2b0484 does.
- Repeated, misplaced and extra arguments, a file name that isn't UTF-8, a pipe that's silent for
  70 s or pauses halfway, and names with joiners, direction marks and other scripts' punctuation.
- Whether time depends on the distances. For 150 moves with 12 boxes that can be struck on every
  frame, the slowest command took 7 s, and still did with every number 100,000 times larger. A move
  of 60 strikes with uneven pushes took under a second at any scale. A bullet that leaves 999 gaps
  took 7 s, and `reach` on 100,000 moves took 0.1 s.

### For the owner to decide
These add to the seven above, and use the same stance and HIT. None breaks README.md or NOTES.md.
The ticket for `punish` let the rules behind 8, 10 and 11 stand, so those only show what they cost.

8. **An answer may land long after the move is over.** Take a jab of `{"repeat": 3}, {HIT},
   {"repeat": 6}`, against an opponent whose only move is `{"repeat": 5, "invulnerable": true},
   {"repeat": 120}, {HIT}`. `answers` says that the jab is "answered at every distance", and leaves
   it off the closing list. The reply dodges, and then lands nearly two seconds after the attacker
   has recovered, since they stand still and never guard. `punish` calls the same jab safe.
9. **"Latest delay" reads like a deadline, but starting sooner can lose.** `answers
   examples/karate.json` says that the uppercut beats the lunge with a latest delay of "9 (at
   105-110)". At those distances it loses with a delay of 0, 1 or 2. Only `chart` shows that.
10. **A move that misses up close has no gap.** `reach examples/staff.json` gives the thrust a reach
    of 44-156, and ends "There are no moves with a gap." The miss at 0-43 is never pointed out.
11. **An empty stance makes a roster look sound.** Against a file with `"stance": []`, no move has a
    reach, so `answers` ends "There are no moves with no answer." with exit code 0. Only each move's
    own line says that it never hits.
12. **A move named with another kind of dash reads as "not punished".** A reply named `-` is quoted
    under "punished by", but one named U+2010 (hyphen) or U+2212 (minus) isn't. A move named U+2010
    with the frames `{}, {HIT}, {"repeat": 9}`, facing itself, has the row `0-69  -9  ‐`. NOTES.md
    quotes "a name that looks like `-`", but its rule on looks keeps such characters apart.
13. **A syntax error is placed by byte, and not by line.** A trailing comma gives a message such as
    "must be JSON, but has a syntax error at byte 76", which is hard to find in a long file.
