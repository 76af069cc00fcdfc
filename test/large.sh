#!/bin/sh
# Runs the built program on a very large stand with 256 patterns, and adds up what it lists. The
# list of trees is cut in exact arithmetic, so its total checks the vector loops.
set -eu

count=${TREES:-200000}

awk -v count="$count" 'BEGIN {
  srand(1)
  print "tree,owner,diameter_cm,height_m,bend_cm"
  for (i = 1; i <= count; i++) {
    diameter = 8 + 30 * (rand() + rand())
    height = i % 3 == 0 ? "" : sprintf("%.1f", 8 * log(diameter) - 8 + 4 * rand())
    printf "%d,owner %d,%.1f,%s,%.1f\n", i, i % 500, diameter, height, 4 * rand() * rand()
  }
}' > trees

awk 'BEGIN {
  print "length_cm,diameter_cm,price"
  for (cm = 200; cm <= 600; cm += 100)
    for (class = 8; class <= 60; class += 2)
      printf "%d,%d,%.2f\n", cm, class, cm * class * class * (cm + 700 - class * 7) / 10000000
}' > prices

lengths='200 300 400 600'
for a in $lengths; do for b in $lengths; do for c in $lengths; do for d in $lengths; do
  echo "$a $b $c $d ..."
done; done; done; done > patterns

cedars() { "$PROGRAM" trees prices patterns --taper '2.1x - 2.2x^2 + 1.25x^3' --bark 4 "$@"; }

expect_equal() {
  [ "$2" = "$3" ] || { echo "$1: expected $3, but got $2"; exit 1; }
}

# Adds up the last column of a list, in hundredths.
total() { awk -F, 'NR > 1 { sub(/\./, "", $NF); sum += $NF } END { printf "%.0f", sum }' "$1"; }

cedars > report
value=$(awk '/^Whole stand/ { gsub(/[,.]/, "", $NF); print $NF }' report)
[ "$value" -gt 0 ]

for list in trees logs owners; do
  cedars --list $list > $list.csv
  expect_equal "the value of the $list" "$(total $list.csv)" "$value"
done

expect_equal 'trees whose parts add up to their height' \
  "$(awk -F, 'NR > 1 && $8 + $9 + $10 + $11 == $4 { n++ } END { print n }' trees.csv)" "$count"
expect_equal 'trees whose height is marked correctly' \
  "$(awk -F, 'NR > 1 && ($1 % 3 == 0) == ($5 == "estimated") { n++ } END { print n }' trees.csv)" \
  "$count"
expect_equal 'logs in too high a class' \
  "$(awk -F, 'NR > 1 && $9 > $7 - $8 + 0.01 { n++ } END { print n + 0 }' logs.csv)" 0

# Exact cutting says which trees a pattern gives a log, if it's the only one that's listed.
for first in $lengths; do
  echo $first > alone
  "$PROGRAM" trees prices alone --taper '2.1x - 2.2x^2 + 1.25x^3' --bark 4 --list trees
done > alone.csv
warning=$(awk -F, 'NR == FNR { if ($7 > 0) gives[$1]; next } $7 == 0 && $1 in gives {
  count++
  if ($3 > cm) { cm = $3; tag = $1 }
} END {
  printf "cedars: trees with no log by the plan, but some by another pattern: %d", count
  printf " (the thickest is tree %s, %s cm)", tag, cm
}' alone.csv trees.csv | sed 's/\([0-9]\)\([0-9]\{3\} (\)/\1,\2/')
expect_equal 'the warning' "$(cedars 2>&1 > /dev/null)" "$warning"

# The file is read in sections, and these two rows are in different ones.
cp trees whole
echo '7,owner 7,30,,0' >> trees
code=0
cedars > out 2> err || code=$?
expect_equal 'the exit code for a repeated tag' $code 1
expect_equal 'the message for a repeated tag' "$(cat err)" \
  "cedars: trees:$((count + 2)): tree 7 is already on line 8"
mv whole trees

# Several cores are writing when the reader goes away.
{ code=0; cedars --list logs 2> err || code=$?; echo $code > code; } | head -n 1 > out
expect_equal 'the exit code after head' "$(cat code)" 141
expect_equal 'the message after head' "$(cat err)" "$warning"
