#!/bin/sh
# Tests the output and exit codes of the built program, $PROGRAM. It runs in an empty folder.
set -eu

# Runs a command, saves what it prints in the files out and err, and checks its exit code.
expect_exit() {
  expected_code=$1
  shift
  code=0
  "$@" > out 2> err || code=$?
  if [ "$code" != "$expected_code" ]; then
    echo "$*: expected exit code $expected_code, but got $code: $(cat err)"
    exit 1
  fi
}

expect_text() {
  grep -qF -- "$2" "$1" || { echo "expected '$2' in $1, but got: $(cat "$1")"; exit 1; }
}

printf 'page 60 40\nmargin 5\ndrift 10\nwhirl 30 20 radius 10\n' > design
expect_exit 0 "$PROGRAM" design -o saved.svg
expect_text saved.svg '<polyline'

# The same design gives the same print, from a file or a pipe.
expect_exit 0 "$PROGRAM" < design
cmp saved.svg out

echo 'whirl 1 2' > broken
expect_exit 1 "$PROGRAM" broken
expect_text err 'line 1: radius is missing'

expect_exit 2 "$PROGRAM" missing
expect_text err 'no such file or folder'

ln -s design link
expect_exit 2 "$PROGRAM" design -o link
expect_text design 'whirl'

expect_exit 0 "$PROGRAM" --help
expect_text out usage
