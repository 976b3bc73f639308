#!/bin/sh
# Has an optimized build refuse messages of 4,200,000 parts. It checks its own answers and times.
set -e
mkdir -p tmp
stet build bench/refusals.stet -o tmp/refusals
tmp/refusals chain
tmp/refusals wide
