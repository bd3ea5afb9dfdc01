#!/bin/sh
# Cuts long routes in the landscape at its full size, and compares each answer with that of a world
# that has only the cells.
set -e
stet build bench/corners.stet -o tmp/corners
tmp/corners
