# Which Strike Lands First

`strike` compares fighting game moves frame by frame. It pairs them at every relative start time,
and gives the exact starting distances at which each one wins, trades or misses.

    stet build
    cp tmp/main tmp/strike
    tmp/strike chart examples/karate.json jab axe-kick
    tmp/strike reach examples/karate.json
    tmp/strike answers examples/karate.json --against examples/staff.json --reaction 3
    tmp/strike punish examples/karate.json lunge --against examples/staff.json

- `chart FILE [MOVE] [REPLY]` draws who wins at each distance and timing, and then lists the exact
  intervals. Leave out a name to pair all the moves.
- `reach FILE` shows where each move hits an opponent who stands still, and the gaps in that.
- `answers FILE` shows which replies beat each move inside its reach, and lists the moves with no
  answer. A reply starts on the same frame or later, or at least `--reaction FRAMES` later, and has
  to win before the move is over. A chart shows later wins too. Moves that strike but have no reach,
  as an anti-air may, are listed as not judged.
- `punish FILE [MOVE]` shows who is free first when a move is guarded, and which replies hit the
  attacker before they recover from a guard or a miss. It takes `--reaction` too.

The fighter faces their own moves, unless `--against FILE` names another fighter. The exit code is 0
whatever is found, 1 for a mistake in a file, and 2 for a wrong argument or an unreadable file.

## Reading a chart
The first command above prints:

```text
jab (left) against axe-kick (right)
The delay is how many frames later the right one starts. Distances are in pixels.

delay        0         30        60        90        120
-12 or less  RRRRRRRRRRRRRRLLRRRRRRRRRRRRRRRRRRR...............
-11          RRRRRRRRRRRRRRLLRRRRRRRRRRRRRRRRRRRRRRRRRRRRRRR...
-10          RRRRRRRRRRRRRRLL=========RRRRRRRRRRRRRRRRRRRRRR...
-9           RRRRRRRRRRRRRRLLLLLLLLLL=RRRRRRRRRRRRRRRRRRRR.....
-8 to -7     RRRRRRRRRRRRRRLLLLLLLLLLRRRRRRRRRRR...............
-6           RRRRRRRRRRRRRR==========RRRRRRRRRRR...............
-5           ========================RRRRRRRRRRR...............
-4 or more   LLLLLLLLLLLLLLLLLLLLLLLLRRRRRRRRRRR...............
L left wins  R right wins  = trade  . miss

delay        left wins  trade  right wins    miss
-12 or less  40-47      -      0-39, 48-104  105+
-11          40-47      -      0-39, 48-138  139+
-10          40-47      48-73  0-39, 74-138  139+
-9           40-69      70-73  0-39, 74-134  135+
-8 to -7     40-69      -      0-39, 70-104  105+
-6           -          40-69  0-39, 70-104  105+
-5           -          0-69   70-104        105+
-4 or more   0-69       -      70-104        105+
```

The distance is between the two fighters' starting points, and an interval includes both its ends.
At a delay of -10, the kick starts 10 frames before the jab, and they trade from 48 to 73 pixels.
Each column shows the outcome at its smallest distance, or `*` if it hides a whole interval.

## Reading an answer
A latest delay isn't a deadline, since starting sooner can lose. `answers examples/karate.json` says
that the uppercut beats the lunge with a latest delay of `9 (at 105-110)`. At those distances it
loses with a delay of 0, 1 or 2. The pairing's chart shows which delays work.

## Reading what a move costs
The last of the four commands at the top prints:

```text
Advantage is how many frames sooner the attacker is free.

lunge
  distance  advantage  punished by
  0-92      -6         butt-strike
  93-101    -6         -
  102-109   -5         -
  110-117   -4         -
  118-142   miss       thrust, butt-strike
  143-240   miss       thrust
  241+      miss       -

No move is safe on guard.
```

From 0 to 92 pixels the lunge is guarded, the opponent is free 6 frames before the attacker, and
the butt-strike wins in that time. A reply starts from where the pushes left the opponent, once
they're free, and not before frame `--reaction` of the move. A move is safe on guard if it's guarded
somewhere, and punished nowhere that it's guarded.

If the attacker is past the opponent on a reply's first frame, the opponent turns around, and the
whole reply is mirrored. That's how the butt-strike punishes at 0-21, where the lunge ends behind
them. They have no choice, so turning can also take a punish away. Nobody turns in other commands.

## A fighter's file
```json
{
  "stance": [{"x": -15, "y": 0, "w": 30, "h": 90}],
  "moves": [
    {"name": "dash-punch", "priority": 2, "frames": [
      {"repeat": 3, "forward": 8, "invulnerable": true},
      {"repeat": 2, "hit": [{"x": 0, "y": 66, "w": 55, "h": 10}], "stun": 8, "push": 10},
      {"repeat": 6}
    ]}
  ]
}
```
A box is `w` by `h` pixels, with its back bottom corner at `x` and `y`. These are measured from the
fighter, forward and up, so the box moves and turns with them. `stance` has the boxes that can be
struck before and after a move. Everything in a frame is optional:

| Key | Meaning | If it's left out |
|-|-|-|
| `hit` | the boxes that strike | none |
| `hurt` | the boxes that can be struck | the stance's |
| `forward`, `up` | this frame's movement, which may be negative | 0 |
| `invulnerable` | nothing can strike the fighter | false |
| `repeat` | how many such frames there are, from 1 to 1,000, each with the movement | 1 |
| `stun` | the frames that an opponent loses by guarding here, from 0 to 1,000 | 0 |
| `push` | how far back that moves them, from 0 to a billion | 0 |

Only an entry with a striking box may have `stun` or `push`.

A move may have a `priority` beside its `name`, a whole number from 0 to 100. Where two moves that
both have one would trade, the higher wins, even across files. Between equals, the one that started
first wins, and if they start on the same frame they still trade. A move with no priority trades
with any other, so leaving it out isn't the same as 0. A win by priority counts like any other, in
a chart, `answers` and `punish`. It's no help to a strike that lands a frame late, or against a
guard.

Pixels are whole numbers, up to a billion either way. A frame's movement comes before its boxes are
compared. A strike lands if it shares a pixel with a box that can be struck, so edges that only touch
miss. NOTES.md has the other rules.

## What's proved
These hold for all files and distances, and for all delays up to 2^56 frames either way:

- **Frames.** Once its JSON is decoded, a file is accepted just when no two moves share a name. Each
  move then has its priority, if any, and just the frames that its entries describe: each entry
  `repeat` times, moving every time, with its stun and push. A frame has the stance's boxes if
  `hurt` is left out, and nothing to be struck if `hurt` is `[]` or the frame is `invulnerable`.
- **Names.** Differing names of ASCII letters and digits are different moves, in a file and on the
  command line, and are listed without quotes.
- **Outcomes.** Every distance has exactly one outcome for a pairing and timing. It's that of the
  earliest frame on which a strike lands, and a miss if none ever does. If both land then, it's a
  trade unless the priorities give a winner. A strike lands just when it shares a pixel with a box
  that can be struck.
- **Priorities** only turn a trade into a win. Every other win and every miss stays. The higher
  priority wins, or between equals the move that started first. The trade stays if either move has
  no priority, or if equals start on the same frame. Priorities change no reach or advantage, and a
  reply that punishes without them still does with them.
- **Sides.** Swapping the fighters and mirroring the stage swaps the winner, and changes no
  interval.
- **Invulnerability.** Neither fighter can be struck on an invulnerable frame.
- **Rows.** Each delay is in exactly one of a chart's rows, and that row's intervals are right for
  it. The rows are in order, none is empty, and one only ends where an outcome changes.
- **Reach.** A reach is just the distances that hit a standing opponent, and its gaps are just the
  misses that have a hit on both sides.
- **Answers.** A reply is offered just when it can win outright inside the move's reach before the
  move is over, starting with a delay of `--reaction` or more. Each is offered once, in the file's
  order, with just the distances at which it can do that, and the latest delay that works. The rest
  of the reach is called unanswered.
- **Costs.** Every starting distance is in exactly one of a move's `punish` rows. They run from 0
  upward, and a new one begins just where the advantage or the replies change. A row has the
  advantage of the last guarded strike, and no later strike hits an opponent who then stands still.
- **Punishing.** A reply is in a row just when it punishes there, turned around just if the attacker
  is past the opponent on its first frame. None punishes at an advantage of 0 or more. A reply
  between two guarded strikes doesn't count, so a move with a long pause can be "safe on guard".
- **Guarding.** A move is guarded at just the distances in its reach.
- **Stuns and pushes** change no outcome of a pairing, at any distance or timing.
- **Closing lists.** The last line that `reach` prints names just the moves with a gap. That of
  `answers` names just the moves that hit a standing opponent and have no answer. That of `punish`
  names just the shown moves that are safe on guard. The line above the last of `answers` names just
  the moves that have a striking box but no reach, or is blank if there are none. All keep the
  file's order.
- **Commands.** Each uses the fighter, opponent, moves and reaction that its parsed options name.
- Working out a chart's rows, or a move's answers or costs, always ends, with no panic, given enough
  memory.

### Where the proofs stop
They start from the decoded JSON and the parsed options. Apart from the closing lists, they end at
the rows, intervals, answers and costs, before those are turned into text. So these are only tested:

- Decoding a file: its keys, ranges, names and defaults, which entries may have a stun or a push,
  and that a null priority is refused.
- Parsing the command line, the error messages and the exit codes.
- Which other names look the same, and which need quotes in a list, as a move named `1, 2` does, or
  a reply named with a dash.
- That stuns and pushes change no byte of what `chart`, `reach` and `answers` print.
- That files with no priorities have the same charts, reaches and advantages as before there were
  any.
- Printing the results: that every pairing and move is shown, and that each heading and table has
  the right names and numbers in the right places.
- Drawing a chart. It's only proved that the scale reaches the distance that it's asked to.

The tests run all four commands on small generated files, and compare every line with a model that
plays the moves pixel by pixel. Scripts run a roster of 100 moves, a move of 3,000 frames and the
largest numbers. Speed is only tested.

Reading a file and laying out the results aren't proved free of panics. Their sums and indexes are
checked as the program runs. For instance, it would panic if a move traveled more than 2^60 pixels,
which takes over a billion frames, and so over 200 GB of memory.

## Speed
Time doesn't depend on the distances. For one pairing it grows with about the square of the frames,
since every timing is played once. It's longer with more boxes, and more frames that strike.

| Moves | `answers` | All the charts |
|-|-|-|
| 100 of about 45 frames, a few of which strike | 0.4 s | 1 s |
| 100 of 60 frames, each frame with four random boxes of each kind | 22 s | 42 s |
| One of 3,000 frames that strikes all the way across the stage | 1 s | 3 s |

`punish` takes about as long as `answers`, or two to three times as long for a move that advances,
since replies to it are played facing both ways. Its time also grows with the rows that it prints,
and a move whose pushes bring different distances to the same place can double those with each
strike.

Each frame takes about 200 bytes or more, even if it's a repeat.
