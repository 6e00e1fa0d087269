# Which Strike Lands First

`strike` is a command for designers of fighting games. It plays two moves against each other, frame
by frame and at every relative start time, and gives the exact starting distances at which each one
lands first. It also finds the holes in a move's range, the moves that nothing beats, and what a
move costs when it's blocked or misses.

You supply a JSON file for each fighter. For every frame of every move, it has the boxes that
strike, the boxes that can be struck, how far the fighter travels and whether they're invulnerable.
It also has the fighter's *stance*, which is the boxes that can be struck while they stand still.
There are two such files in examples/, and [the format](#writing-a-fighters-file) is given below.

## Running it
Build it from the top of the project. The examples below then run as shown.

```sh
stet build
cp tmp/main tmp/strike
```

There are four commands: `chart`, `reach`, `answers` and `punish`. In each, the fighter faces an
opponent with the same moves, unless `--against FILE` names another. A *reply* is a move of the
opponent's. The exit code is 0 whatever is found, 1 for a mistake in a file, and 2 for a wrong
argument or an unreadable file.

### Who lands first
`chart FILE [MOVE] [REPLY]` is the main job. It draws who wins at each distance and timing, and then
lists the exact intervals. If you leave out a name, it pairs all the moves.

The fighter is on the left, and the opponent is on the right. Whoever lands a strike first wins.
It's a *trade* if both land on the same frame, and a *miss* if neither ever lands.

```console
$ tmp/strike chart examples/karate.json jab axe-kick
jab (left) against axe-kick (right)
The delay is how many frames later the right one starts. Distances are in pixels.

delay        0         30        60        90        120
-12 or less  RRRRRRRRRRRRRRLLRRRRRRRRRRRRRRRRRRR...............
-11          RRRRRRRRRRRRRRLLRRRRRRRRRRRRRRRRRRRRRRRRRRRRRRR...
-10          RRRRRRRRRRRRRRLL=========RRRRRRRRRRRRRRRRRRRRRR...
-9           RRRRRRRRRRRRRRLLLLLLLLLL=RRRRRRRRRRRRRRRRRRRR.....
-8 to -7     RRRRRRRRRRRRRRLLLLLLLLLLRRRRRRRRRRR...............
-6           RRRRRRRRRRRRRR==========RRRRRRRRRRR...............
-5           ========================RRRRRRRRRRR...............
-4 or more   LLLLLLLLLLLLLLLLLLLLLLLLRRRRRRRRRRR...............
L left wins  R right wins  = trade  . miss

delay        left wins  trade  right wins    miss
-12 or less  40-47      -      0-39, 48-104  105+
-11          40-47      -      0-39, 48-138  139+
-10          40-47      48-73  0-39, 74-138  139+
-9           40-69      70-73  0-39, 74-134  135+
-8 to -7     40-69      -      0-39, 70-104  105+
-6           -          40-69  0-39, 70-104  105+
-5           -          0-69   70-104        105+
-4 or more   0-69       -      70-104        105+
```

The distance is between the two fighters' starting points, and an interval includes both its ends.
At a delay of -10, the kick starts 10 frames before the jab, and they trade from 48 to 73 pixels.
Each column shows the outcome at its smallest distance, or `*` if it hides a whole interval.

### Where a move hits
`reach FILE` shows each move's *reach*, which is the starting distances at which it hits an opponent
who stands still. A *gap* is where it misses, though it hits from both nearer and farther.

```console
$ tmp/strike reach examples/karate.json
A move's reach is the distances from which it hits an opponent who stands still.

move      reach         gaps
jab       0-69          -
lunge     0-120         -
sweep     0-94          -
axe-kick  0-39, 48-104  40-47
uppercut  0-54          -
backstep  -             -

Moves with a gap: axe-kick
```

### What beats a move
`answers FILE` shows each move's *answers*, which are the replies that beat it in time where
standing still would have lost. `--reaction FRAMES` says how long the opponent needs before they can
start a reply, and is 0 if it's left out.

```console
$ tmp/strike answers examples/karate.json --against examples/staff.json --reaction 3
An answer starts with a delay of 3 or more, and wins inside the move's reach.

jab: reaches 0-66; NO ANSWER

lunge: reaches 0-117; unanswered at 0-17, 89-101
  answer       can win at      latest delay
  butt-strike  18-88, 102-117  5 (at 110-117)

sweep: reaches 0-91; NO ANSWER

axe-kick: reaches 0-36, 51-101; answered at every distance
  answer       can win at           latest delay
  thrust       51-101               4 (at 51-55)
  butt-strike  0-36, 51-56, 98-101  9 (at 98-101)

uppercut: reaches 0-51; NO ANSWER

backstep: never hits an opponent who stands still

Moves with no answer: jab, sweep, uppercut
```

The last line leaves out the lunge, since it has an answer at some distances. Only its own lines
show where it has none. A move that strikes but has no reach, such as one that only hits someone in
the air, is listed as not judged.

A latest delay isn't a deadline, since starting sooner can lose. The butt-strike beats the axe-kick
at 98-101 with a delay of 9, but loses there with a delay of 3 to 7. The pairing's chart shows which
delays work, along with any wins that come too late to be answers.

### What a move costs
`punish FILE [MOVE]` plays a move against an opponent who stands and *guards*, which means that they
block every strike. A guarded strike can stun them for some frames and push them back, and after
that they're free to act. A reply *punishes* the move if it then hits the attacker before they
recover, whether the move was guarded or missed. This command takes `--reaction` too.

```console
$ tmp/strike punish examples/karate.json lunge --against examples/staff.json
Advantage is how many frames sooner the attacker is free.

lunge
  distance  advantage  punished by
  0-92      -6         butt-strike
  93-101    -6         -
  102-109   -5         -
  110-117   -4         -
  118-142   miss       thrust, butt-strike
  143-240   miss       thrust
  241+      miss       -

No move is safe on guard.
```

From 0 to 92 pixels the lunge is guarded, the opponent is free 6 frames before the attacker, and
the butt-strike wins in that time. A move is *safe on guard* if it's guarded somewhere, and punished
nowhere that it's guarded. The opponent never replies between two guarded strikes, so a move with a
long pause in it can be called safe.

If the attacker is past the opponent when a reply starts, the opponent turns around. That's how the
butt-strike punishes at 0-21, where the lunge ends behind them. They have no choice, so turning can
also take a punish away. Nobody turns in the other commands.

## Writing a fighter's file
```json
{
  "stance": [{"x": -15, "y": 0, "w": 30, "h": 90}],
  "moves": [
    {"name": "dash-punch", "priority": 2, "frames": [
      {"repeat": 3, "forward": 8, "invulnerable": true},
      {"repeat": 2, "hit": [{"x": 0, "y": 66, "w": 55, "h": 10}], "stun": 8, "push": 10},
      {"repeat": 6}
    ]}
  ]
}
```
A box is `w` by `h` pixels, with its back bottom corner at `x` and `y`. These are measured from the
fighter, forward and up, so the box moves and turns with them. A fighter is in their stance before
and after a move. Each entry in `frames` is one frame or several, and all its keys are optional:

| Key | Meaning | If it's left out |
|-|-|-|
| `hit` | the boxes that strike | none |
| `hurt` | the boxes that can be struck | the stance's |
| `forward`, `up` | this frame's movement, which may be negative | 0 |
| `invulnerable` | nothing can strike the fighter | false |
| `repeat` | how many such frames there are, from 1 to 1,000, each with the movement | 1 |
| `stun` | the frames that an opponent loses by guarding here, from 0 to 1,000 | 0 |
| `push` | how far back that moves them, from 0 to a billion | 0 |

Only an entry with a striking box may have `stun` or `push`.

A move may have a `priority` beside its `name`, a whole number from 0 to 100. Where two moves that
both have one would trade, the higher wins, even across files. Between equals, the one that started
first wins, and if they start on the same frame they still trade. A move with no priority trades
with any other, so leaving it out isn't the same as 0. A win by priority counts like any other, in
a chart, `answers` and `punish`. It's no help to a strike that lands a frame late, or against a
guard.

Pixels are whole numbers, up to a billion either way. A frame's movement comes before its boxes are
compared. A strike lands if it shares a pixel with a box that can be struck, so edges that only
touch miss. NOTES.md has the exact rules for answers and punishing, and the other fine points.

## What's proved
The compiler proves these for every file and distance, and for delays of up to 2^56 frames either
way. The rules that they speak of are those above and in NOTES.md.

- **Files.** Once its JSON is decoded, a file is accepted just when no two moves share a name, and
  each move has just the frames and the priority that it describes. Differing names of ASCII letters
  and digits are different moves, and are listed without quotes.
- **Outcomes.** Every distance has exactly one outcome for a pairing and timing, and the earliest
  contact decides it. Swapping the fighters swaps the winner and changes nothing else. Nobody is
  struck on an invulnerable frame.
- **Charts.** Each delay is in exactly one row, and that row's intervals are right for it.
- **Reaches and answers.** A move's reach, its gaps, its answers and where it's unanswered are just
  those that the rules give.
- **Costs.** Every distance is in exactly one of a move's `punish` rows, which has the right
  advantage and just the replies that punish there. A move is guarded at just the distances in
  its reach.
- **Priorities** only turn trades into wins, and change no reach or advantage. **Stuns and pushes**
  change no outcome of a pairing.
- **Closing lists.** The lists at the end of `reach`, `answers` and `punish` name just the moves
  that belong in them.
- **Commands.** Each uses the files, moves and reaction that its parsed options name. Working out a
  chart's rows, or a move's answers or costs, always ends without a panic, given enough memory.

## What's only tested
The proofs start from the decoded JSON and the parsed options. Apart from the closing lists, they
end before the results are turned into text. So these jobs are only tested:

- Decoding a file, with its keys, ranges and defaults.
- Parsing the command line, and choosing the error messages and exit codes.
- Deciding which other names look the same, and which need quotes in a list.
- Drawing the charts and printing the tables, which includes showing every move and pairing, and
  that stuns and pushes change no byte of what `chart`, `reach` and `answers` print.

The tests run all four commands on small generated files, and compare every line with a model that
plays the moves pixel by pixel. Scripts run a roster of 100 moves, a move of 3,000 frames and the
largest numbers. Speed is only tested too. To run all the checks, use `stet prove --thorough` and
then `stet test --thorough --scripts`.

Reading a file and laying out the results aren't proved free of panics. Their sums and indexes are
checked as the program runs. For instance, it would panic if a move traveled more than 2^60 pixels,
which takes over a billion frames, and so over 200 GB of memory.

## Speed
Time doesn't depend on the distances. For one pairing it grows with about the square of the frames,
since every timing is played once. It's longer with more boxes, and more frames that strike.

| Moves | `answers` | All the charts |
|-|-|-|
| 100 of about 45 frames, a few of which strike | 0.4 s | 1 s |
| 100 of 60 frames, each frame with four random boxes of each kind | 22 s | 42 s |
| One of 3,000 frames that strikes all the way across the stage | 1 s | 3 s |

`punish` takes about as long as `answers`, or two to three times as long for a move that advances,
since replies to it are played facing both ways. Its time also grows with the rows that it prints,
and a move whose pushes bring different distances to the same place can double those with each
strike.

Each frame takes about 200 bytes or more, even if it's a repeat.
