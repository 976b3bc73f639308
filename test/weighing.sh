#!/bin/sh
# Has an optimized build weigh each message 20,000,000 times. It checks its own answers.
set -e
mkdir -p tmp
stet build bench/weighing.stet -o tmp/weighing
tmp/weighing small
tmp/weighing large

# Setting up a walk would add a few nanoseconds to a small weighing, which no clock shows reliably.
# So this counts calls. It profiles a copy, since a profile in bench/ would tune later builds.
cp bench/weighing.stet tmp/counted.stet
stet build tmp/counted.stet --profile -o tmp/counted -- tmp/counted small

calls_of() { awk -v name="$1" '$2 == name { print $1 }' tmp/counted.calls; }
echo "$(calls_of arenas.Arenas.weigh) weighings, $(calls_of walk.Walk.new) walk" > tmp/counted.txt

# The one walk is the pool's own.
echo "20,000,000 weighings, 1 walk" | diff - tmp/counted.txt
