#!/bin/sh
# Runs the benchmark at its full size. It checks every route that it finds, and compares its answers
# with a breadth-first search.
set -e
stet build bench/main.stet -o tmp/bench
tmp/bench
