#!/bin/sh
# Runs a million arenas, and a message of a million parts, through an optimized build. The benchmark
# checks its own answers, and that every chunk returns.
set -e
mkdir -p tmp
stet build bench/main.stet -o tmp/large

# This takes a few seconds. It would take hours if `adopt_unweighed` visited what it fuses with.
timeout 120 tmp/large 1000000
