#!/bin/sh
# Runs the built program on a stand of several sections that has slips in it, and compares its
# warnings with those that the rules give.
set -eu

printf 'length_cm,diameter_cm,price\n400,10,5\n400,18,12\n' > prices
printf '400 ...\n' > patterns
cedars() { "$PROGRAM" trees prices patterns --taper x "$@"; }

expect_warnings() {
  [ -s expected ] && cmp -s expected found && return
  echo "$1: the warnings differ"
  diff expected found | head -n 5
  exit 1
}

# The slips are either far apart or in nearly every stretch. The thinnest measured tree comes last.
for gap in 17001 97; do
  awk -v gap=$gap 'BEGIN {
    print "tree,owner,diameter_cm,height_m,bend_cm"
    for (i = 1; i <= 200000; i++) {
      mm = i % gap == 0 ? (i / gap % 3 == 0 ? 3050 : 90 + i / gap % 4 * 20) : 200 + i % 300
      printf "P%d-%d,Grower %d,%.1f,%s,0\n", i / 700, i % 700, i / 900, mm / 10, i % 2 ? "" : 23
    }
    print "last,Grower 0,8.5,12,0"
    print "beyond,Grower 0,6.3,,0"
  }' > trees

  awk -F, 'FNR == 1 { next } { mm = int(10 * $3 + 0.5) }
    NR == FNR { if ($4 != "") { if (!from || mm < from) from = mm; if (mm > to) to = mm }; next }
    $4 != "" ? 1000 * $4 < 20 * mm || 1000 * $4 > 200 * mm : 4 * mm < 3 * from || 3 * mm > 4 * to {
      if (++count > 20) next
      printf "cedars: check tree %s: %s cm thick", $1, $3
      if ($4 != "") printf " and %.2f m tall\n", $4
      else printf ", but heights were measured only from %.1f to %.1f cm\n", from / 10, to / 10
    }
    END { if (count > 20) printf "cedars: and %d more to check\n", count - 20 }' trees trees > expected

  for list in '' '--list trees' '--list logs' '--list mill' '--list owners'; do
    cedars $list > out 2> found
    expect_warnings "a slip in $gap trees, $list"
  done
done

cedars --list logs 2> found | head -n 1 > first
expect_warnings 'after head'

# Warnings that can't be written change neither the output nor the exit code.
if [ -w /dev/full ]; then
  cedars --list owners > unwarned 2> /dev/full
  cmp out unwarned
fi
