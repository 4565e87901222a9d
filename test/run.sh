#!/bin/sh
# Tests the output and exit codes of the built program, $PROGRAM. It runs in an empty folder.
set -eu

# Runs a command, saves what it prints in the files out and err, and checks its exit code.
expect_exit() {
  expected_code=$1
  shift
  code=0
  "$@" > out 2> err || code=$?
  if [ "$code" != "$expected_code" ]; then
    echo "$*: expected exit code $expected_code, but got $code: $(cat err)"
    exit 1
  fi
}

expect_text() {
  grep -qF -- "$2" "$1" || { echo "expected '$2' in $1, but got: $(cat "$1")"; exit 1; }
}

here=$(dirname "$0")
depot=$here/../examples/tomei.json

expect_exit 0 "$PROGRAM" replay "$depot" medicine parcels Hamamatsu --night 7
diff "$here/expected/replay.txt" out

expect_exit 0 "$PROGRAM" plan "$depot" --seed 2 --nights 3000 --plain
diff "$here/expected/plan_seed_2.txt" out

expect_exit 2 "$PROGRAM" replay missing tea
expect_text err 'no such file or folder'

expect_exit 0 "$PROGRAM" --help
expect_text out usage

# A warning that can't be written changes nothing either.
sed 's/"roads": \[/&{ "from": "Tsukuba", "to": "Simizu", "minutes": 120 },/' "$depot" > typo.json
expect_exit 0 "$PROGRAM" plan typo.json --nights 100
expect_text err 'relay: warning: check the spelling of "Simizu"'
"$PROGRAM" plan typo.json --nights 100 > out 2> /dev/full
diff "$here/expected/plan.txt" out
