#!/bin/sh
# Tests the output and exit codes of the built program, $PROGRAM. It runs in an empty folder.
set -eu

# Runs a command, saves what it prints in the files out and err, and checks its exit code.
expect_exit() {
  expected_code=$1
  shift
  code=0
  "$@" > out 2> err || code=$?
  if [ "$code" != "$expected_code" ]; then
    echo "$*: expected exit code $expected_code, but got $code: $(cat err)"
    exit 1
  fi
}

expect_text() {
  grep -qF -- "$2" "$1" || { echo "expected '$2' in $1, but got: $(cat "$1")"; exit 1; }
}

example=$(dirname "$0")/../example

expect_exit 0 "$PROGRAM" "$example/runs.csv" --tables "$example/tables" --max-drop 4% --voltage 230
diff "$example/schedule.txt" out

expect_exit 1 "$PROGRAM" "$example/runs.csv" --tables "$example/tables" --max-drop 1% --voltage 230
expect_text err 'run lathe: the drop from the supply'
test ! -s out

expect_exit 0 "$PROGRAM" "$example/added-circuit.csv" --tables "$example/tables" --max-drop 9.2V
diff "$example/added-circuit.txt" out

expect_exit 1 "$PROGRAM" "$example/added-circuit.csv" --tables "$example/tables" --max-drop 8V
expect_text err 'the limit is 8 V; the size allowed for counter costs the most drop'

expect_exit 2 "$PROGRAM" missing --tables "$example/tables" --max-drop 9V
expect_text err 'no such file or folder'

# The folder of tables may be a link, but a table may not be a link out of it.
mkdir tables
cp "$example"/tables/*.csv tables
ln -s tables linked
expect_exit 0 "$PROGRAM" "$example/runs.csv" --tables linked --max-drop 9.2V
mv tables/cables.csv .
ln -s ../cables.csv tables/cables.csv
expect_exit 2 "$PROGRAM" "$example/runs.csv" --tables tables --max-drop 9.2V
expect_text err 'access is denied'

# A schedule that couldn't be written in full mustn't look like a success.
if [ -c /dev/full ]; then
  expect_exit 3 sh -c '"$@" > /dev/full' sh \
    "$PROGRAM" "$example/runs.csv" --tables "$example/tables" --max-drop 9.2V
  expect_text err 'the output is incomplete'
fi

expect_exit 0 "$PROGRAM" --help
expect_text out usage
