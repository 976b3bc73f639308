#!/bin/sh
# Runs each program in README.md, and compares what it prints with the text that follows it there.
set -e
rm -rf tmp/readme
mkdir -p tmp/readme

# Inside its own folder, the package is imported without a scope.
awk '
  /^```stet$/ { file = "tmp/readme/example" (++count) ".stet"; next }
  /^```text$/ { file = "tmp/readme/example" count ".txt"; next }
  /^```$/ { file = "" }
  file { sub("^import local/", "import "); print > file }
' README.md

for source in tmp/readme/*.stet; do
  program="${source%.stet}"
  stet build "$source" --dev -o "$program"
  "$program" > "$program.out"
  diff "$program.txt" "$program.out"
done
