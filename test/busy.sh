#!/bin/sh
# The tests run vector code a lane at a time, so this checks the built code, at each width. The
# line is what the package printed for a million claims before it was tuned.
set -eu
expected='Tally { tagged: 183793, blocked: 355068, missed: 451191, refused: 9948, digest: 10691637633391697321 }'
program=$(mktemp -d)/busy
trap 'rm -r "$(dirname "$program")"' EXIT
for width in '' --no-avx512; do
  stet build bench/busy.stet -o "$program" $width
  printed=$("$program" 200)
  [ "$printed" = "$expected" ] || { echo "it printed: $printed"; exit 1; }
done
