#!/bin/sh
# Runs a million arenas, and a message of a million parts, through an optimized build. The benchmark
# checks its own answers, and that every chunk returns.
set -e
mkdir -p tmp
stet build bench/main.stet -o tmp/large
tmp/large 1000000
