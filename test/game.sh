#!/bin/sh
# Plays the game at its full size. The digest covers every route, fault and count of rebuilt chunks.
# The number of cores mustn't change it.
set -e
stet build bench/game.stet -o tmp/game
for cores in 1 4; do
  STET_CORES=$cores tmp/game > tmp/game.txt
  diff - tmp/game.txt <<END
22045 routes of 7414810 steps, 1955 refusals
108 faults, digest 307a6c6dc7a72f37
END
done
