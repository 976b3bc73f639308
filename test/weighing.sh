#!/bin/sh
# Has an optimized build weigh each message 20,000,000 times. It checks its own answers.
set -e
mkdir -p tmp
stet build bench/weighing.stet -o tmp/weighing
tmp/weighing small
tmp/weighing large
