#!/bin/sh
# Times the slowest kinds of level. A .stet script would be run unoptimized, so this builds one.
set -e
mkdir -p tmp
stet build bench/in_time.stet -o tmp/in_time >/dev/null
tmp/in_time
