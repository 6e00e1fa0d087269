#!/bin/sh
# Runs each command of the built program, $PROGRAM, on a full roster and on the largest numbers.
set -eu

has_line() {
  grep -qxF -- "$1" out || { echo "expected the line '$1', but got: $(tail -n 20 out)"; exit 1; }
}

# 100 moves of about a second each. Each is a frame slower and a pixel longer than the one before.
awk 'BEGIN {
  print "{\"stance\": [{\"x\": -10, \"y\": 0, \"w\": 20, \"h\": 80}], \"moves\": ["
  for (i = 1; i <= 100; i++) {
    printf "{\"name\": \"m%d\", \"frames\": [{\"repeat\": %d}, ", i, i
    printf "{\"repeat\": 5, \"hit\": [{\"x\": 0, \"y\": 50, \"w\": %d, \"h\": 9}]}, ", 50 + i
    print "{\"repeat\": 10}]}" (i < 100 ? "," : "]}")
  }
}' > roster.json

"$PROGRAM" reach roster.json > out
has_line 'm100  0-159  -'
"$PROGRAM" answers roster.json > out
has_line 'm100: reaches 0-159; unanswered at 159'
has_line 'Moves with no answer: m1'
"$PROGRAM" chart roster.json > out
[ "$(grep -c '(left) against' out)" = 10000 ]
"$PROGRAM" punish roster.json > out
[ "$(grep -c 'punished by$' out)" = 100 ]
has_line 'No move is safe on guard.'

# Every number is at its limit, so the last frame strikes from a trillion pixels away.
cat > far.json <<'END'
{"stance": [{"x": -1000000000, "y": 1000000000, "w": 1000000000, "h": 1000000000}],
 "moves": [{"name": "warp", "frames": [
   {"repeat": 1000, "forward": 1000000000},
   {"stun": 1000, "push": 1000000000,
    "hit": [{"x": 1000000000, "y": 1000000000, "w": 1000000000, "h": 1000000000}]}]}]}
END

"$PROGRAM" reach far.json > out
has_line 'warp  1000000000001-1001999999999  -'
"$PROGRAM" answers far.json > out
has_line 'Moves with no answer: warp'
"$PROGRAM" chart far.json > out
grep -q '^0 .* 2000000000001-2001999999999 ' out
"$PROGRAM" punish far.json > out
has_line '  1000000000001-1001999999999  +1000      -'
has_line 'Safe on guard: warp'

# The roster again, and each move is stronger than the one before. Only a move that meets itself
# still trades.
sed 's/"name": "m\([0-9]*\)"/&, "priority": \1/' roster.json > ranked.json
"$PROGRAM" chart ranked.json > out
[ "$(grep -c '^[-0-9].*=' out)" = 100 ]
"$PROGRAM" answers ranked.json > out
has_line 'Moves with no answer: m1'
"$PROGRAM" punish ranked.json > out
[ "$(grep -c 'punished by$' out)" = 100 ]

# A reply turns to hit a move that has gone a trillion pixels past. Its box and step are at their
# limits too, so the mirrored box is beyond the range of a file.
cat > past.json <<'END'
{"stance": [{"x": 0, "y": 0, "w": 1, "h": 1}],
 "moves": [
  {"name": "pass", "frames": [{"repeat": 1000, "forward": 1000000000, "invulnerable": true}, {}]},
  {"name": "far", "frames": [
   {"forward": 1000000000, "hit": [{"x": 1000000000, "y": 0, "w": 1000000000, "h": 1}]}]}]}
END

"$PROGRAM" punish past.json pass > out
has_line '  997000000001-998000000000    miss       far'
has_line '  1002000000001-1003000000000  miss       far'
