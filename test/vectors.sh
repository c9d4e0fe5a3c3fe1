#!/bin/sh
# The tests run vector code a lane at a time, and the proofs are about the source. So this compares
# the built code with the plain version, at each width, on arenas and crowds of every size. The
# counts are the plain version's, and show that each kind of verdict is reached.
set -eu
expected='Tally { tagged: 42581, no_longer_current: 11338, blocked: 22884, missed: 56046, later_players: 2531, later_doors: 298, wrong: 0 }
LobTally { tagged: 6384, blocked: 3565, missed: 7539, flying: 6742, on_the_way: 3546, wrong: 0 }
HandTally { tagged: 6909, blocked: 4730, missed: 5048, not_in_play: 758, out_of_reach: 666, at_the_arm: 470, point_blank: 1165, wrong: 0 }'
program=$(mktemp -d)/sweep
trap 'rm -r "$(dirname "$program")"' EXIT
for width in '' --no-avx512; do
  stet build tests/sweep.stet -o "$program" $width
  printed=$("$program" 400)
  [ "$printed" = "$expected" ] || { echo "it printed: $printed"; exit 1; }
done
