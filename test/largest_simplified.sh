#!/bin/sh
# A print that's exactly at the size limit has to finish with the largest tolerance.
set -eu

"$PROGRAM" -o print.svg 2> summary <<END
page 1020 820
margin 10
spacing 0.4
drift 0
simplify 1
END
cat summary
grep -q '^black: 2,001 lines' summary
test "$(grep -c '^<polyline points="[^ ]* [^ ]*"/>$' print.svg)" = 2001
