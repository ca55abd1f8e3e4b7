#!/bin/sh
# Tests the output and exit codes of the built program, $PROGRAM. It runs in an empty folder.
set -eu

# Runs a command, saves what it prints in the files out and err, and checks its exit code.
expect_exit() {
  expected_code=$1
  shift
  code=0
  "$@" > out 2> err || code=$?
  if [ "$code" != "$expected_code" ]; then
    echo "$*: expected exit code $expected_code, but got $code: $(cat err)"
    exit 1
  fi
}

expect_text() {
  grep -qF -- "$2" "$1" || { echo "expected '$2' in $1, but got: $(cat "$1")"; exit 1; }
}

printf 'page 60 40\nmargin 5\ndrift 10\nwhirl 30 20 radius 10\n' > design
expect_exit 0 "$PROGRAM" design -o saved.svg
expect_text saved.svg '<polyline'

# The same design gives the same print, from a file or a pipe.
expect_exit 0 "$PROGRAM" < design
cmp saved.svg out

echo 'whirl 1 2' > broken
expect_exit 1 "$PROGRAM" broken
expect_text err 'line 1: radius is missing'

expect_exit 2 "$PROGRAM" missing
expect_text err 'no such file or folder'

# However the design comes in, and whatever the output calls its file, it's never lost.
cp design original
ln -s design link
ln design twin
ln -s . here
for reader in '"$PROGRAM" design' '"$PROGRAM" link' '"$PROGRAM" twin' '"$PROGRAM" < design' \
  '"$PROGRAM" <> design' '"$PROGRAM" /dev/stdin < design' 'cat design | "$PROGRAM"' \
  'cat design | "$PROGRAM" /dev/stdin' 'sed s/10/10.0/ design | "$PROGRAM"' \
  '"$PROGRAM" original'; do
  for output in design ./design '"$PWD/design"' here/design link twin '/dev/stdout >> design'; do
    expect_exit 2 sh -c "$reader -o $output"
    expect_text err "isn't an SVG"
    cmp original design
    cmp original twin
  done

  # An SVG is still replaced, even one of the same size.
  sed '1s/^./</' design > other
  expect_exit 0 sh -c "$reader -o other"
  cmp saved.svg other
done

# A link to an SVG or to an empty file is followed.
ln -s other shortcut
for contents in '<svg/>' ''; do
  printf %s "$contents" > other
  expect_exit 0 "$PROGRAM" design -o shortcut
  test -L shortcut
  cmp saved.svg other
done

# Devices and pipes are written without being read.
expect_exit 0 "$PROGRAM" design -o /dev/null
"$PROGRAM" design -o /dev/stdout 2> err | cmp saved.svg -
mkfifo pipe
timeout 60 cat pipe > piped &
expect_exit 0 "$PROGRAM" design -o pipe
wait
cmp saved.svg piped

expect_exit 0 "$PROGRAM" --help
expect_text out usage
