#!/bin/sh
# Runs the built program on a stand whose costs only just fit in 64 bits, and adds the dearest road.
set -eu
trap 'rm -f trees' EXIT

# Each tree has 240 logs of 12.5 cubic meters, and each log costs 20,000,000 to haul.
awk 'BEGIN {
  print "tree,owner,diameter_cm,height_m,bend_cm\n0,A,500.5,120,0"
  for (i = 1; i < 19215281; i++) printf "%d,%s,500.5,,0\n", i, i < 7000000 ? "A" : "B"
}' > trees

# The thinnest class just pays, so the others are cut though they fetch nothing.
printf 'length_cm,diameter_cm,price\n50,1,80\n50,2,0\n' > prices
echo '50 ...' > patterns

cedars() {
  "$PROGRAM" trees prices patterns --taper '1 + 0.000001x' --stump 0 --kerf 0 \
    --hauling 1600000 "$@"
}

cedars --felling 137.13 --road 20000000 --list owners > found
diff - found <<END
owner,trees,estimated_heights,proceeds,volume_m3,sales,costs,road
A,7000000,6999999,-33600000967195867.95,21000000000.000,0.00,33600000967195867.95,7285867.95
B,12215281,12215281,-58633350487795615.58,36645843000.000,0.00,58633350487795615.58,12714132.05
END

code=0
cedars --felling 137.14 --road 20000000 > out 2> err || code=$?
[ $code = 1 ] && [ ! -s out ] \
  && [ "$(cat err)" = 'cedars: at these prices, so many trees could be worth too much to add up' ] \
  || { echo "expected a refusal, but got $code: $(cat err)"; exit 1; }
