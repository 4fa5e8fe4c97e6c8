#!/bin/sh
# Compares the faster route with the join table. Only an optimized build has the real vector code.
set -e
mkdir -p tmp
stet build bench/both_routes.stet -o tmp/both_routes >/dev/null
tmp/both_routes
