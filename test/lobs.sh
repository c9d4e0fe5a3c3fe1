#!/bin/sh
# Checks the built code on the benchmark's lobs, at each width. The line is what the package printed
# when it judged every stretch, and passed over none.
set -eu
expected='Tally { tagged: 10609, blocked: 46620, missed: 0, digest: 16543961667138755770 }'
program=$(mktemp -d)/lobs
trap 'rm -r "$(dirname "$program")"' EXIT
for width in '' --no-avx512; do
  stet build bench/lobs.stet -o "$program" $width
  printed=$("$program" 1000)
  [ "$printed" = "$expected" ] || { echo "it printed: $printed"; exit 1; }
done
