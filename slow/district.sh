#!/bin/sh
# Times each program that it's given on a district's whole survey, and checks that they all print
# the same. With COSTS=1, it has rates and costs, and with ROAD=1 a road. For example:
# slow/district.sh tmp/old tmp/main
set -eu

folder=$(mktemp -d)
trap 'rm -r "$folder"' EXIT

awk -v count="${TREES:-3000000}" 'BEGIN {
  srand(1)
  print "tree,owner,diameter_cm,height_m,bend_cm"
  for (i = 0; i < count; i++) {
    if (i % 1000 == 0) owner = int(500 * rand())
    diameter = rand() < 0.2 ? 10 + 60 * rand() : 10 + 10 * (rand() + rand() + rand() + rand())
    height = rand() < 1 / 3 ? sprintf("%.2f", 7.2 * log(diameter) - 6.5 + 7.9 * rand()) : ""
    printf "P%d-%d,Grower %d,%.1f,%s,%.1f\n", i / 1000 + 1, i % 1000 + 1, owner, diameter, height,
      6 * rand() * rand()
  }
}' > "$folder/trees"

costs=${COSTS:+--felling 600 --hauling 8000}
road=${ROAD:+--road 20000000}

awk -v is_rated="${COSTS:+1}" 'BEGIN {
  print "length_cm,diameter_cm," (is_rated ? "price_per_m3" : "price")
  split("200 300 400 600", lengths)
  split("0.62 0.9 1.05 1.3", rates)
  for (i = 1; i <= 4; i++)
    for (class = 8; class <= 60; class += 2)
      printf "%d,%d,%.2f\n", lengths[i], class,
        rates[i] * (is_rated ? 1000000 : lengths[i] * class ^ 2) * (56 + class) / 8000
}' > "$folder/prices"

lengths='200 300 400 600'
for a in $lengths; do for b in $lengths; do for c in $lengths; do for d in $lengths; do
  for e in $lengths; do echo "$a $b $c $d $e ..."; done
done; done; done; done > "$folder/patterns"

for list in '' '--list logs' ${COSTS:+'--list mill'} ${ROAD:+'--list owners'}; do
  expected=
  for program in "$@"; do
    run() {
      "$@" "$folder/trees" "$folder/prices" "$folder/patterns" \
        --taper '2.1x - 2.2x^2 + 1.25x^3' --bark 4 --rules 4 $costs $road $list
    }

    sum=$(run "$program" | cksum)
    [ "$sum" = "${expected:=$sum}" ] || { echo "$program $list: the output differs"; exit 1; }
    run /usr/bin/time -f "$program $list: %e s, %M KB" "$program" > /dev/null
  done
done
