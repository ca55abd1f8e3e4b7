#!/bin/sh
# The samples give the SVGs that they gave before there was `simplify`, byte for byte. For those with
# no inlay, that's also what they gave before there were inlays.
set -eu

expect_checksum() {
  found=$("$PROGRAM" < "$(dirname "$0")/../designs/$1.comb" | cksum)
  test "$found" = "$2" || { echo "$1 has changed: its checksum is $found"; exit 1; }
}

expect_checksum hair '2935091186 2405013'
expect_checksum moon '2495169914 721403'
expect_checksum plank '1862442385 2153156'
expect_checksum river '3442272808 1542492'
