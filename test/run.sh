#!/bin/sh
# Tests the output and exit codes of the built program, $PROGRAM. It runs in an empty folder.
set -eu

# Runs a command, saves what it prints in the files out and err, and checks its exit code.
expect_exit() {
  expected_code=$1
  shift
  code=0
  "$@" > out 2> err || code=$?
  if [ "$code" != "$expected_code" ]; then
    echo "$*: expected exit code $expected_code, but got $code: $(cat err)"
    exit 1
  fi
}

expect_text() {
  grep -qF -- "$2" "$1" || { echo "expected '$2' in $1, but got: $(cat "$1")"; exit 1; }
}

project=$(dirname "$0")/..

expect_exit 0 "$PROGRAM" "$project/examples/benzene-toluene.json" --detail stages \
  --change-at-event 4 --change-at-event 6
diff "$project/test/benzene-toluene.txt" out

# The README's example runs as it's shown: its blocks are the setup, the commands and the output.
readme_block() {
  awk -v wanted="$1" '/^    / { count += !inside; inside = 1; if (count == wanted) print substr($0, 5); next }
    { inside = 0 }' "$project/README.md"
}

mkdir examples
readme_block 1 > examples/benzene-toluene.json
diff "$project/examples/benzene-toluene.json" examples/benzene-toluene.json
expect_exit 0 "$PROGRAM" $(readme_block 2 | sed -n 's|^tmp/distill ||p')
readme_block 3 | diff - out

expect_exit 2 "$PROGRAM" missing
expect_text err 'no such file or folder'

if [ -w /dev/full ]; then
  expect_exit 3 sh -c '"$0" --help > /dev/full' "$PROGRAM"
  expect_text err 'The account could not be written in full, because the disk is full.'
fi

expect_exit 0 "$PROGRAM" --help
expect_text out 'simulates a distillation'
