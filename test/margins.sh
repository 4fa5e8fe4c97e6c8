#!/bin/sh
# Blank margins mustn't slow a search, its check, the choice of a front door or a site's map.
set -e
mkdir -p tmp
stet build bench/margins.stet -o tmp/margins >/dev/null
tmp/margins
