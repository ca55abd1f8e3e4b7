#!/bin/sh
# A print that's exactly at the size limit has to finish, and one that's just over it isn't begun.
set -eu

rest='margin 10\nspacing 0.4\ndrift 0\npen a #000 band 4\npen b #c33 band 4\n'

printf "page 1020 820\n$rest" | "$PROGRAM" 2> summary | tail -n 1 | grep -qx '</svg>'
cat summary
grep -q '^a: 1,001 lines' summary
grep -q '^b: 1,000 lines' summary

code=0
printf "page 1020.001 820\n$rest" | "$PROGRAM" -o print.svg 2> err || code=$?
test "$code" = 1
grep -q 'too large' err
test ! -e print.svg
