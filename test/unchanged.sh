#!/bin/sh
# Designs in which only one pen takes turns give the SVGs that they always have, byte for byte.
# audit.py checks that a design has the same lines with any pens.
set -eu

designs="$(dirname "$0")/../designs"

expect_checksum() {
  found=$("$PROGRAM" | cksum)
  test "$found" = "$2" || { echo "$1 has changed: its checksum is $found"; exit 1; }
}

expect_checksum hair '2935091186 2405013' < "$designs/hair.comb"
expect_checksum moon '2495169914 721403' < "$designs/moon.comb"
grep -v '^pen' "$designs/plank.comb" | expect_checksum plank '3178254694 2152653'
grep -v -e '^pen' -e '^dye' "$designs/river.comb" | expect_checksum river '4583154 1542159'

echo 'drift 45' | expect_checksum 'a drift' '1773490511 1544404'
printf 'page 50 50\nmargin 5\nspacing 0.05\ndrift 45\n' | expect_checksum 'a fine drift' '1778362911 48604770'

awk 'BEGIN {
  printf "page 1189 841\nspacing 6\ndrift 10\npolygon"
  for (i = 0; i < 2000; i++) {
    angle = i * atan2(0, -1) / 1000
    printf " %.3f %.3f", 1100 + 15 * cos(angle), 780 + 15 * sin(angle)
  }
}' | expect_checksum 'a logo' '2973621895 5164843'

awk 'BEGIN {
  print "drift 0\nspacing 0.7\nmin-length 1"
  for (x = 15; x < 60; x += 3) for (y = 15; y < 60; y += 3) print "inlay box", x, y, x + 3, y + 3, "drift", (x + y) % 2 * 90
}' | expect_checksum 'a mosaic' '613278871 5121502'
