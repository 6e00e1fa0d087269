#!/bin/sh
# Tests the output and exit codes of the built program, $PROGRAM. It runs in an empty folder.
set -eu

# Runs a command, saves what it prints in the files out and err, and checks its exit code.
expect_exit() {
  expected_code=$1
  shift
  code=0
  "$@" > out 2> err || code=$?
  if [ "$code" != "$expected_code" ]; then
    echo "$*: expected exit code $expected_code, but got $code: $(cat err)"
    exit 1
  fi
}

expect_text() {
  grep -qF -- "$2" "$1" || { echo "expected '$2' in $1, but got: $(cat "$1")"; exit 1; }
}

cat > fighter.json <<'END'
{"stance": [{"x": -10, "y": 0, "w": 20, "h": 80}],
 "moves": [{"name": "jab", "frames": [{"hit": [{"x": 0, "y": 50, "w": 30, "h": 10}]}]}]}
END

expect_exit 0 "$PROGRAM" chart fighter.json
expect_text out '0           -          0-39   -           40+'

expect_exit 2 "$PROGRAM" chart missing
expect_text err 'no such file or folder'

expect_exit 0 "$PROGRAM" --help
expect_text out usage

# Output that can't be written mustn't pass for a report with nothing in it.
if [ -c /dev/full ]; then
  for command in chart reach answers punish; do
    expect_exit 101 sh -c '"$0" "$1" fighter.json > /dev/full' "$PROGRAM" "$command"
    expect_text err 'the output is incomplete'
  done
fi
