#!/bin/sh
# Runs each example in README.md, and checks that it prints what's shown below it.
set -eu

project=$(cd "$(dirname "$0")/.." && pwd)
mkdir tmp
ln -s "$PROGRAM" tmp/cedars
ln -s "$project/example" example

awk '
  /^    tmp\/cedars / { file = ++count ".sh" }
  /^```text$/ { file = count ".expected"; next }
  /^```$/ || /^$/ && file ~ /sh$/ { file = "" }
  file { print > file }
' "$project/README.md"

[ -e 1.sh ] || { echo "README.md has no examples"; exit 1; }
for command in *.sh; do
  sh "$command" > found 2>&1
  diff "${command%.sh}.expected" found
done
