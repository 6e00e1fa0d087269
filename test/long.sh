#!/bin/sh
# Runs the built program, $PROGRAM, on a long move that strikes somewhere new on every frame.
set -eu

cat > charge.json <<'END'
{"stance": [{"x": -15, "y": 0, "w": 30, "h": 90}],
 "moves": [{"name": "charge", "frames": [
   {"repeat": 1000, "forward": 2, "hit": [{"x": 0, "y": 50, "w": 40, "h": 10}]},
   {"repeat": 1000, "forward": 2, "hit": [{"x": 0, "y": 50, "w": 40, "h": 10}]},
   {"repeat": 1000, "forward": 2, "hit": [{"x": 0, "y": 50, "w": 40, "h": 10}]}]}]}
END

# Each takes a few seconds, and would take minutes if the moves were replayed for every interval.
timeout 50 "$PROGRAM" chart charge.json > out || { echo "chart exited with $?"; exit 1; }
grep -qx '0  *-  *0-12054  *-  *12055+' out
timeout 50 "$PROGRAM" answers charge.json > out || { echo "answers exited with $?"; exit 1; }
grep -qx 'charge: reaches 0-6054; NO ANSWER' out
timeout 50 "$PROGRAM" punish charge.json > out || { echo "punish exited with $?"; exit 1; }
grep -qx '  0-56  *-2999  *charge' out
grep -qx '  6053-6054  *0  *-' out
