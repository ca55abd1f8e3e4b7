#!/bin/sh
# An A0 poster with 60 whirls and 60 stones, has to finish and fill its page.
set -eu

awk 'BEGIN {
  print "page 1189 841\nspacing 1.4\ndrift 5\ngrain 200\npen a #000 band 3\npen b #a50"
  for (i = 0; i < 60; i++) {
    print "whirl", i * 397 % 1189, i * 251 % 841, "radius", 20 + i % 30, "strength", i % 2 * 2 - 1
    print "circle", i * 613 % 1189, i * 173 % 841, "radius", 3 + i % 20
  }
}' > design
"$PROGRAM" design -o poster.svg 2> summary
cat summary

# Evenly spaced lines would come to 671 m on a page with no stones.
awk '{ drawn += $4; travel += $7 } END { exit !(drawn > 600 && drawn < 800 && travel < drawn / 10) }' summary
tail -n 1 poster.svg | grep -qx '</svg>'
