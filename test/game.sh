#!/bin/sh
# Plays the benchmark's game at the default effort. The expected digests are those of the planner
# before it was tuned, so a player's saved seed still gives the same floor.
set -e
mkdir -p tmp
stet build bench/run.stet -o tmp/run >/dev/null
tmp/run | diff - test/game.expected

# The vector code has a version for each kind of processor, and a seed mustn't depend on which.
stet build bench/run.stet --no-avx512 -o tmp/run >/dev/null
tmp/run | diff - test/game.expected
