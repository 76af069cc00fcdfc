#!/bin/sh
# Runs the built program on a stand whose costs only just fit in 64 bits, and adds a road to them.
set -eu
trap 'rm -f trees' EXIT

# Each tree has 240 logs of 12.5 cubic meters, and each log costs 20,000,000 to haul.
awk 'BEGIN {
  print "tree,owner,diameter_cm,height_m,bend_cm\n0,A,500.5,120,0"
  for (i = 1; i < 19215358; i++) printf "%d,%s,500.5,,0\n", i, i < 7000000 ? "A" : "B"
}' > trees
printf 'length_cm,diameter_cm,price\n50,1,0\n' > prices
echo '50 ...' > patterns

cedars() {
  "$PROGRAM" trees prices patterns --taper '1 + 0.000001x' --stump 0 --kerf 0 \
    --felling 102.44 --hauling 1600000 "$@"
}

cedars --road 100000 --list owners > found
diff - found <<END
owner,trees,estimated_heights,proceeds,volume_m3,sales,costs,road
A,7000000,6999999,-33600000717116429.19,21000000000.000,0.00,33600000717116429.19,36429.19
B,12215358,12215358,-58633719651404844.33,36646074000.000,0.00,58633719651404844.33,63570.81
END

code=0
cedars --road 20000000 > out 2> err || code=$?
[ $code = 1 ] && [ ! -s out ] \
  && [ "$(cat err)" = 'cedars: with the road, the costs are too much to add up' ] \
  || { echo "expected a refusal, but got $code: $(cat err)"; exit 1; }
