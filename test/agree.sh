#!/bin/sh
# Checks the parts that no proof covers, at a size where they all run: that every cell of a file is
# read as it was written, in each layout, and that the report and the three lists tell one story.
set -eu

# Every diameter, height and bend comes up. The other trees are alike enough to be counted in a grid.
awk 'BEGIN {
  print "tree,owner,diameter_cm,height_m,bend_cm"
  for (i = 0; i < 40000; i++) {
    height = i % 2 == 0 ? sprintf("%.2f", (131 + i / 2 % 11870) / 100) : ""
    printf "P%d-%d,Grower %d,%s,%s,%s\n", i / 1100, i % 1100, i / 700 % 9,
      (1 + i * 7 % 10000) / 10, height, i % 1001 / 10
  }
}' > varied

awk 'BEGIN {
  srand(2)
  split("Aoki;森;Hayashi & Sons;Aoki 2", owners, ";")
  print "tree,owner,diameter_cm,height_m,bend_cm"
  for (i = 0; i < 120000; i++) {
    diameter = 12 + 30 * rand()
    height = rand() < 0.3 ? sprintf("%.2f", 7 * log(diameter) - 6 + 6 * rand()) : ""
    printf "P%d-%d,%s,%.1f,%s,%.1f\n", i / 1500, i % 1500, owners[1 + int(i / 130) % 4], diameter,
      height, 2 * rand()
  }
}' > alike

# Long logs have to be thick, so they often fail below a short one that would sell.
awk 'BEGIN {
  print "length_cm,diameter_cm,price"
  for (cm = 200; cm <= 600; cm += 200)
    for (class = cm / 40; class <= 90; class += 3)
      printf "%d,%d,%.2f\n", cm, class, cm * (cm + 150) * class * class / 5000000
}' > prices

for a in 200 400 600; do for b in 200 400 600; do for c in 200 400 600; do
  echo "$a $b $c ..."
done; done; done > patterns

cedars() {
  file=$1
  shift
  "$PROGRAM" "$file" prices patterns --taper '2.1x - 2.2x^2 + 1.25x^3' --bark 4 --rules 5 "$@"
}

expect_same() {
  [ -s expected ] && cmp -s expected found && return
  echo "$stand: $1 differ"
  diff expected found | head -n 5
  exit 1
}

for stand in varied alike; do
  cedars $stand > report
  for list in trees logs owners; do cedars $stand --list $list > $list.csv; done

  awk -F, 'NR > 1 {
    printf "%s,%s,%.1f,%s\n", $1, $2, $3, $4 == "" ? "estimated" : sprintf("%.0f", 100 * $4)
  }' $stand > expected
  awk -F, 'NR > 1 { print $1 "," $2 "," $3 "," ($5 == "measured" ? $4 : $5) }' trees.csv > found
  expect_same 'the file and the list of trees'

  awk -F, 'NR > 1 && $7 > 0 { sub(/\./, "", $12); print $1, $2, $5, $7, $8, $12 + 0 }' \
    trees.csv > expected
  awk -F, 'NR > 1 {
    if ($4 == 1 && NR > 2) { print name, logs, cm, value; cm = value = 0 }
    sub(/\./, "", $10)
    name = $1 " " $2 " " $3; logs = $4; cm += $6; value += $10
  } END { print name, logs, cm, value }' logs.csv > found
  expect_same 'the trees and their logs'

  awk -F, 'NR > 1 {
    if (!($2 in trees)) order[count++] = $2
    sub(/\./, "", $12)
    trees[$2]++; estimated[$2] += $5 == "estimated"; value[$2] += $12
  } END {
    for (i = 0; i < count; i++)
      printf "%s,%d,%d,%.0f\n", order[i], trees[order[i]], estimated[order[i]], value[order[i]]
  }' trees.csv > expected
  sed -e 1d -e 's/\.\(..\)$/\1/' owners.csv > found
  expect_same 'the trees and their owners'

  # A band's line begins with its least diameter, except for the first.
  awk 'NR > 1 && NF == 0 { exit } NR > 1 { gsub(/[,.]/, ""); print $1 + 0, $(NF - 1), $NF }' \
    report > found
  awk -F, 'BEGIN { bands = 0 } NR == FNR { from[bands++] = $1 + 0; next } FNR > 1 {
    for (band = bands - 1; from[band] > $3 + 0; band--) {}
    sub(/\./, "", $12)
    trees[band]++; value[band] += $12
  } END {
    for (band = 0; band < bands; band++) printf "%d %d %.0f\n", from[band], trees[band], value[band]
  }' found trees.csv > expected
  expect_same 'the trees and their bands'
  [ "$(wc -l < found)" -gt 2 ] || { echo "$stand: too few bands to tell"; exit 1; }

  # The plain reader gets the rows with quotes, and the scanner has a second way for other columns.
  awk -F, '{ print "\"" $1 "\"," $2 "," $3 "," $4 "," $5 }' $stand > quoted
  awk -F, '{ print $5 ",note," $4 "," $2 "," $3 "," $1 "\r" }' $stand > reordered
  mv logs.csv expected
  for layout in quoted reordered; do
    cedars $layout --list logs > found
    expect_same "the logs of the standard and the $layout file"
  done
done
