#!/bin/sh
# Runs the built program with rates and costs on a stand of several sections, works out each log's
# money again, and checks that the report and the four lists tell one story.
set -eu

# Some trees are too thin to pay for their felling. The estimated ones are counted in a grid.
awk 'BEGIN {
  srand(3)
  print "tree,owner,diameter_cm,height_m,bend_cm"
  for (i = 0; i < 120000; i++) {
    owner = int(i / 130) % 7
    diameter = 9 + 6 * owner * rand()
    height = rand() < 0.3 ? sprintf("%.2f", 7 * log(diameter) - 6 + 6 * rand()) : ""
    printf "P%d-%d,Grower %d,%.1f,%s,%.1f\n", i / 1500, i % 1500, owner, diameter, height,
      2 * rand()
  }
}' > trees

# No log of 200 cm pays, the others have different limits, and logs of 29 cm or more lose money.
awk 'BEGIN {
  print "length_cm,diameter_cm,price_per_m3"
  for (cm = 200; cm <= 600; cm += 100)
    for (class = 8; class <= 29; class += 3)
      printf "%d,%d,%.2f\n", cm, class, class == 29 ? 5000 : 1000.37 + 9 * cm + 150 * class
}' > prices

for a in 200 300 400 600; do for b in 200 300 400 600; do
  echo "$a $b"
  for c in 200 300 400 600; do echo "$a $b $c ..."; done
done; done > patterns

cedars() {
  "$PROGRAM" trees prices patterns --taper '2.1x - 2.2x^2 + 1.25x^3' --bark 4 --rules 5 \
    --felling 60.25 --hauling 8000.55 "$@" 2> err
}

expect_same() {
  [ -s expected ] && cmp -s expected found && return
  echo "$1 differ"
  diff expected found | head -n 5
  exit 1
}

# With no decimal points, lengths are in millimeters, volumes in liters and money in hundredths.
cedars | tr -d ., > report
for list in trees logs owners mill; do cedars --list $list | tr -d . | sed 1d > $list.csv; done
tr -d . < prices > rates

awk -F, 'NR == FNR { rate[$1, $2] = $3; next } {
  cm = int(($7 - $8) / 10); liters = int(cm * cm * $6 / 1000)
  print int(rate[$6, $9] * liters / 1000), liters, int(800055 * liters / 1000)
}' rates logs.csv > expected
awk -F, '{ print $10 + 0, $11 + 0, $12 + 0 }' logs.csv > found
expect_same 'the logs and their rules'
awk -F, '$10 < $12 { n++ } END { exit !n }' logs.csv || { echo 'no log loses money'; exit 1; }

awk -F, 'NR == FNR { sales[$1] += $10; liters[$1] += $11; hauling[$1] += $12; next } {
  costs = 6025 + hauling[$1]
  print sales[$1] - costs, liters[$1] + 0, sales[$1] + 0, costs
}' logs.csv trees.csv > expected
awk -F, '{ print $12 + 0, $13 + 0, $14 + 0, $15 + 0 }' trees.csv > found
expect_same 'the trees and their logs'

awk -F, '{ kept[$2] += $12; liters[$2] += $13; sales[$2] += $14; costs[$2] += $15 } END {
  for (o in kept) printf "%s %.0f %.0f %.0f %.0f\n", o, kept[o], liters[o], sales[o], costs[o]
}' trees.csv | sort > expected
awk -F, '{ printf "%s %.0f %.0f %.0f %.0f\n", $1, $4, $5, $6, $7 }' owners.csv > found
expect_same 'the owners and their trees'
grep -q '^Grower 0 -' found || { echo 'no owner loses money'; exit 1; }

awk -F, '{
  lot = $6 " " $9
  logs[lot]++; estimated[lot] += $3 == "estimated"; liters[lot] += $11; sales[lot] += $10
} END {
  for (lot in logs)
    printf "%s %d %d %.0f %.0f\n", lot, logs[lot], estimated[lot], liters[lot], sales[lot]
}' logs.csv | sort -k1,1n -k2,2n > expected
awk -F, '{ printf "%d %d %d %d %.0f %.0f\n", $1, $2, $3, $4, $5, $6 }' mill.csv > found
expect_same "the mill's list and the logs"

awk -F, '{ liters += $5; sales += $6; costs += $7; kept += $4 } END {
  printf "%.0f %.0f %.0f %.0f\n", liters, sales, costs, kept
}' owners.csv > expected
awk '/^Whole stand/ { print $5, $6, $7, $8 }' report > found
expect_same 'the stand and its owners'

# The road is small enough for awk to multiply exactly.
cedars --road 1000.01 --list owners | tr -d . | sed 1d | paste -d, owners.csv - > road.csv
awk -F, 'NR == FNR { liters += $5; next } {
  off = $15 * liters - 100001 * $5
  if (off <= -liters || off >= liters) print $1, "pays an unfair part"
  if ($11 != $4 - $15 || $14 != $7 + $15) print $1, "is not charged just that part"
  paid += $15
} END { print paid }' owners.csv road.csv > found
echo 100001 > expected
expect_same 'the road and its parts'

awk '/^Whole stand/ { printf "%s %s %.0f 100001 %.0f\n", $5, $6, $7 + 100001, $8 - 100001 }' \
  report > expected
cedars --road 1000.01 | tr -d ., | awk '/^Whole stand/ { print $5, $6, $7, $8, $9 }' > found
expect_same 'the stand with and without the road'

for list in trees logs mill; do
  cp $list.csv expected
  cedars --road 1000.01 --list $list | tr -d . | sed 1d > found
  expect_same "the lists of $list with and without the road"
done

# The one tree with a log that's too dear is in the last section.
echo 'giant,Grower 1,900,60,0' >> trees
echo '600,500,90000' >> prices
code=0
cedars > out || code=$?
[ $code = 1 ] && [ ! -s out ] && [ "$(wc -l < err)" = 1 ] && grep -q 'from tree giant,' err \
  || { echo "expected a refusal, but got $code: $(cat err)"; exit 1; }
