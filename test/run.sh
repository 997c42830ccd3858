#!/bin/sh
# Tests the output and exit codes of the built program, $PROGRAM. It runs in an empty folder.
set -eu

# Runs a command, saves what it prints in the files out and err, and checks its exit code.
expect_exit() {
  expected_code=$1
  shift
  code=0
  "$@" > out 2> err || code=$?
  if [ "$code" != "$expected_code" ]; then
    echo "$*: expected exit code $expected_code, but got $code: $(cat err)"
    exit 1
  fi
}

expect_text() {
  grep -qF -- "$2" "$1" || { echo "expected '$2' in $1, but got: $(cat "$1")"; exit 1; }
}

example=$(dirname "$0")/../examples/battery.json
expect_exit 0 "$PROGRAM" "$example"
expect_text out '21 cases: 3 consistent, 0 undecided, 18 ruled out.'

# Two sweeps of 101 sizes. The box is at the sum of the sizes, so only the three trials in
# the far corner fit, and the very last is in the middle of the range.
cat > swept.json <<'END'
{
  "unit": "box",
  "parts": [{"name": "box"}],
  "boundaries": [{"name": "wall", "temperature_c": 0}],
  "links": [{"from": "box", "to": "wall", "conductance_w_k": 1}],
  "faults": [
    {"name": "a", "add": {"box.power_w": {"from": 0, "to": 1, "step": 0.01}}},
    {"name": "b", "set": {"wall.temperature_c": {"from": 0, "to": 1, "step": 0.01}}}
  ],
  "observed": [{"part": "box", "min_c": 1.99, "max_c": 2.01}]
}
END
expect_exit 0 "$PROGRAM" swept.json
expect_text out '4 cases: 1 consistent, 0 undecided, 3 ruled out.'
expect_text out 'a + b  box at 2.00 °C; a at 1 (fits 0.99 to 1); b at 1 (fits 0.99 to 1)'

echo '{}' > empty.json
expect_exit 1 "$PROGRAM" empty.json
expect_text err 'is needed'

expect_exit 2 "$PROGRAM" missing
expect_text err 'no such file or folder'

expect_exit 0 "$PROGRAM" --help
expect_text out usage

if [ -w /dev/full ]; then
  for format in '' --json; do
    expect_exit 3 sh -c '"$@" > /dev/full' sh "$PROGRAM" "$example" $format
    expect_text err 'the report is incomplete'
  done
fi
