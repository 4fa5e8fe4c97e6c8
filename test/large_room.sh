#!/bin/sh
# One shape that's past the faster route's limits mustn't slow the rest, or change a seed's floor.
set -e
mkdir -p tmp
stet build bench/large_room.stet -o tmp/large_room >/dev/null
tmp/large_room >tmp/large_room.txt
diff tmp/large_room.txt test/large_room.expected
