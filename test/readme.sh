#!/bin/sh
# Runs the demo as README.md shows it, and fails unless it prints what's shown there.
set -e
stet build demo/main.stet -o tmp/demo

sed -n '/^```console$/,/^```$/p' README.md | sed '/^```/d' > tmp/readme_shown.txt
grep -q '^\$ tmp/demo' tmp/readme_shown.txt
sed -n 's/^\$ //p' tmp/readme_shown.txt | while read -r line; do
  echo "\$ $line"
  sh -c "$line"
done | diff tmp/readme_shown.txt -
