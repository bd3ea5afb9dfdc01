#!/bin/sh
# Plays the game at its full size. The digest covers every route, fault and count of rebuilt chunks,
# and is the one that the package gave before it was tuned. The number of cores mustn't change it.
set -e
stet build bench/game.stet -o tmp/game
for cores in 1 4; do
  STET_CORES=$cores tmp/game > tmp/game.txt
  diff - tmp/game.txt <<END
22045 routes of 7417572 steps, 1955 refusals
112 faults, digest bc3c060e43acb271
END
done
