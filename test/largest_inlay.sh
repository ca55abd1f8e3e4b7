#!/bin/sh
# A print whose inlay's spacing puts it exactly at the size limit has to finish.
set -eu

"$PROGRAM" 2> summary <<END | tail -n 1 | grep -qx '</svg>'
page 1020 820
margin 10
spacing 8
gap 0.3
drift 0
pen pale #999
pen dark #000 band 0
inlay box 20 20 1000 800 spacing 0.4 drift 90 pen dark
END
cat summary
grep -q '^dark: 2,449 lines' summary
