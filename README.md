# Logs Inside Standing Cedars

`cedars` predicts which logs each measured tree would yield. It tries every listed cutting pattern
on every tree, picks a few that a crew can remember, assigns them by tree diameter, and totals each
owner's proceeds.

    stet build -o tmp/cedars
    tmp/cedars example/trees.csv example/prices.csv example/patterns.txt \
      --taper '2.1x - 2.2x^2 + 1.25x^3' --bark 4

```text
Tree diameter  Logs from the stump up (cm)  Trees       Value
under 29 cm    300 ...                         21   68,480.00
29 to 38.9 cm  400 400 300 ...                 14  136,860.00
39 cm and up   600 400 400 300 ...             13  264,510.00

Dots mean to repeat the last length.
Stop before a log whose thin end, without bark or bow, would be under:
  8 cm for a log of 300 cm
  10 cm for a log of 400 cm
  16 cm for a log of 600 cm

Owner        Trees  Estimated heights    Proceeds
Aoki            14                  3   38,980.00
Hayashi         18                  5  144,740.00
Mori            16                  6  286,130.00

Whole stand     48                 14  469,850.00

Cutting each tree by its own best pattern would earn 17,760.00 more.
```

With a mill's rates by the cubic meter, and the costs of felling and hauling, it works out what the
owners keep:

    tmp/cedars example/trees.csv example/rates.csv example/patterns.txt \
      --taper '2.1x - 2.2x^2 + 1.25x^3' --bark 4 --felling 600 --hauling 8000

```text
Tree diameter  Logs from the stump up (cm)  Trees       Value
under 25 cm    300 ...                         13    1,659.00
25 to 38.9 cm  600 300 ...                     22   80,988.20
39 cm and up   600 400 400 300 ...             13  147,112.80

Dots mean to repeat the last length.
Stop before a log whose thin end, without bark or bow, would be under:
  14 cm for a log of 300 cm
  10 cm for a log of 400 cm
  16 cm for a log of 600 cm

Owner        Trees  Estimated heights  Volume (m3)       Sales       Costs    Proceeds
Aoki            14                  3        2.368   38,215.40   27,344.00   10,871.40
Hayashi         18                  5        9.307  149,682.40   85,256.00   64,426.40
Mori            16                  6       18.342  310,798.20  156,336.00  154,462.20

Whole stand     48                 14       30.017  498,696.00  268,936.00  229,760.00

Cutting each tree by its own best pattern would earn 9,496.20 more.
```

Add `--road 90000` to that, and the owners share the cost of the road by the volume of their logs:

```text
Owner        Trees  Estimated heights  Volume (m3)       Sales       Costs  Of which road    Proceeds
Aoki            14                  3        2.368   38,215.40   34,443.98       7,099.98    3,771.42
Hayashi         18                  5        9.307  149,682.40  113,161.19      27,905.19   36,521.21
Mori            16                  6       18.342  310,798.20  211,330.83      54,994.83   99,467.37

Whole stand     48                 14       30.017  498,696.00  358,936.00      90,000.00  139,760.00
```

The road is charged to no tree or log, so the rest of the report stays as it was, and the bands add
up to the stand's proceeds plus the road.

The example's figures are made up. Add `--list trees`, `--list logs`, `--list owners` or
`--list mill` to get CSV in place of the report. The mill's list has the logs, volume and sales of
each length and class that gets a log, and counts those from trees with estimated heights. If
any of the three costs is given, even as 0, the lists of trees and owners end with
`volume_m3,sales,costs`, and the list of logs with `volume_m3,hauling`. With `--road`, the list of
owners has `road` after those.

## What it reads

**Trees** is CSV with these columns:

| Column | Meaning | Range |
|-|-|-|
| `tree` | A tag that no other tree in the stand has | |
| `owner` | Who gets the proceeds | |
| `diameter_cm` | Over the bark, 1.3 m above the ground | 0.1 to 1000, in tenths |
| `height_m` | Leave it empty to have it estimated | 1.31 to 120, in hundredths |
| `bend_cm` | The widest gap between the trunk and a 4 m straight edge | 0 to 100, in tenths |

Write each owner's name out. A file is refused if an owner, without the spaces around it, is just
one of the ditto marks `"`, `''`, `“`, `”`, `〃` and `同上`. No other marks are caught.

**Prices** is CSV with `length_cm` (50 to 12000), `diameter_cm` (1 to 1000) and the `price` of one
log (up to 20,000,000, in hundredths). A class runs from its diameter up to the next class of that
length, and the highest has no upper end. If the mill won't pay for oversize logs, price them at 0.
They're still cut and hauled, so with `--hauling` each of them loses money. A column `price_per_m3`,
with the same range, may stand beside `price` or in its place. Each row then fills just one of the
two.

Money, here or in an option, is refused if it's written with more than two decimals, even zeros. So
`12.000` is never taken for 12. A tree's measurements and the bark may have extra zeros.

In both files, a row is one line. A file is refused if any cell holds a line feed or a carriage
return, even in a column that isn't read. That catches a `"` typed as a ditto mark, but it also
refuses a spreadsheet's notes of several lines.

**Patterns** has one line for each pattern, with its log lengths in centimeters from the stump up.
Dots at the end repeat the last length, and `#` starts a comment.

| Option | Meaning | Default |
|-|-|-|
| `--taper FORMULA` | A trunk's relative width, from x = 0 at the tip to x = 1 at the ground. It's a polynomial up to `x^5`, and has to narrow all the way up. `x` is a cone. | required |
| `--bark PERCENT` | The share of a diameter that's bark, up to 50 | 0 |
| `--stump CM` | The stump's height, up to 120 | 20 |
| `--kerf CM` | The width of a saw cut, up to 10 | 1 |
| `--felling AMOUNT` | The cost of felling a tree, even one with no log, in a price's range | 0 |
| `--hauling AMOUNT` | The cost of hauling a cubic meter, in a price's range | 0 |
| `--road AMOUNT` | The cost of the road, for the whole stand, in a price's range | 0 |
| `--rules N` | The most instructions to give the crew | 3 |

An option that's given a value twice is refused, even if the two are the same.

It exits with 1 for a mistake in a file, 2 for a wrong option or a file that can't be read as UTF-8
text, and 3 if its output was lost. It also exits with 1, and names a tree, if any listed pattern
would cut a log whose price or hauling is over 20,000,000.

## Trees to check

A doubtful tree is priced like any other, but gets a line on standard error:

```text
cedars: check tree B17: 305.0 cm thick and 20.00 m tall
cedars: check tree C4: 14.0 cm thick, but heights were measured only from 48.5 to 60.0 cm
```

A measured tree is doubtful if it's under 20 or over 200 times as tall as it's thick. One whose
height is estimated is doubtful if its diameter is under three quarters of the thinnest measured
tree's, or over four thirds of the thickest's, even if those two are doubtful themselves. A tree
that's right on a limit isn't doubtful. The first 20 in the file are named, and any others are
counted.

A tree gets no log if its pattern's first one fails, as a long log does on a bent tree. It's still
felled, listed and charged for. If another listed pattern would give any such trees a log, one last
line counts them, doubtful or not, and names the thickest, or the first in the file among equals.
The second run above, with rates and costs, gives this:

```text
cedars: trees with no log by the plan, but some by another pattern: 1 (the thickest is tree 11, 15.2 cm)
```

Warnings change neither the output nor the exit code.

## How it works out a value

- A missing height comes from a least-squares fit of the measured heights to the logarithm of
  diameter, and is kept between the shortest and the tallest of them.
- One formula serves the whole stand. It's scaled to give each tree's measured diameter at 1.3 m.
- One saw cut fells the tree above its stump, and one more frees each log.
- A log's thin end is taken under the bark, and rounded down to a millimeter. Its bow is
  bend × (length / 4 m)², rounded up to a millimeter. The thin end less the bow is rounded down into
  a price class.
- A log's scaled diameter is that same width in whole centimeters, and 1000 at most. Its volume is
  the scaled diameter squared, times its length, rounded down to a thousandth of a cubic meter. A
  rate or the hauling, times that volume, is rounded down to a hundredth.
- A class pays if a log of just its diameter fetches at least its hauling, before anything is
  rounded, its volume included. So a rate pays just when it's at least the hauling. A length's limit
  is its thinnest class that pays. A log that reaches the limit is cut and hauled, even at a loss.
- Cutting stops where the pattern ends, or at the first log that doesn't fit or is under its limit.
  The rest is leftover top.
- A tree's value is what its logs fetch, less their hauling and its felling. It may be negative.
  Every tree is felled, even if the whole stand then loses money.
- An instruction gives one pattern to a band of whole centimeters of diameter at 1.3 m. The bands
  and patterns are those that leave the whole stand the most after costs.
- The road is shared out last, in proportion to each owner's volume. The parts are rounded down, and
  the hundredths that are left go one each to the owners who were rounded down the most, or in a tie
  to the one who's listed first. If the stand has no volume at all, the owners pay equal parts.

On four idle cores, three million trees and 1,024 patterns take about 0.03 s and 25 MB. Listing
their logs takes 0.06 s and 35 MB, apart from storing the text. `slow/district.sh tmp/cedars` times
that. With `COSTS=1` it has rates and costs, and with `ROAD=1` a road, which adds next to no time.
Hauling adds about a fifth, and so does the mill's list. It's quickest when each plot's tags count
up and no cell needs quotes. A file of trees that has a mistake or an empty row above its header may
be read on one core. A tree that gets no log is tried with each length that a pattern begins with,
so millions of such trees and a thousand such lengths take a few seconds.

## How sure it is

The program cuts trees in three places:

- *Exact cutting* takes one log at a time, in whole numbers. It gives the list of trees.
- The *trials* are fast loops that try every pattern on every tree, so that a plan can be chosen.
- The *saw* is a fast loop that cuts each tree by that plan. It gives the owners' totals, the list of
  logs and the mill's list.

The proofs are about the figures that are worked out, on every input that gets an answer. Reading
the files and options, and nearly all of the printing, is only tested. Nothing proves that the
program never stops with a panic.

Proved:

- In exact cutting, a tree's logs, saw cuts, stump and top add up exactly to its height, and no logs
  overlap. The logs follow the pattern, which stops early just at a log that doesn't fit or reaches
  no class that pays.
- A length's limit is its thinnest class that doesn't lose money on a log of just its diameter,
  before rounding. If every class would lose, no log of that length is cut.
- In exact cutting, each log gets the highest class of its length that its thin end, less its bow,
  reaches. The thin end is the formula's exact value, rounded down.
- A log's volume, price and hauling are rounded down as described above. A tree's sales are its
  logs' prices, and its costs are each log's hauling and one felling. For each tree, each owner and
  the stand, what's kept is exactly sales less costs.
- The saw cuts the same logs as exact cutting, with the same classes, volumes, prices and hauling.
  The fast loops work in floats, but that never changes a thin end or a bow.
- Before the road, the stand's volume, sales and costs are the sums of its trees', each cut exactly
  by the pattern for its band. An owner's volume, sales, costs, trees and estimated heights are
  those of that owner's trees, each counted once. The owners' totals add up to the stand's.
- Each owner's part of the road is less than a hundredth from their exact proportion, or from an
  equal part if the stand has no volume. It's never negative, and is 0 for an owner with no volume
  if others have some. The parts add up to the road, and each is added to its owner's costs alone.
- Cut by a given pattern, a tree has the same logs and worth with or without a road. That the road
  doesn't change which plan is chosen is only tested.
- The mill's list counts every log once, in the row for its length and class, so it adds up to the
  stand's volume and sales. Its rows are in order, and none is empty.
- A tree's measurements are kept as they were read, and a height that wasn't measured is marked as
  estimated.
- A row in the list of trees has its tree's tag, owner, mark and value.
- A line in the list of logs has its tree's tag, owner and mark, and the figures from exact cutting,
  down to the printed text. That's proved for each batch of about 800 trees in which no name needs
  quotes or a `'`. Other batches are only tested.
- There are no more instructions than were asked for. If the trials are right about what each size
  of tree earns by each pattern, no other plan within that limit earns more after costs.
- The trials start from each log's exact price less hauling, and miss no log that would sell. That
  leaves out logs over 20,000,000. Their sums never overflow unnoticed.
- Every doubtful tree is named or counted, once, and no other tree is. Those named are the first 20,
  each with its own tag and measurements, and the range of diameters is that of the measured trees.
- Every tree that exact cutting gives no log by the plan, but some by another listed pattern, is
  counted once, and no other tree is. The one that's named is among them, with its own tag and
  diameter, and none of them is thicker. That it's the first of equals is only tested.

Checked on every run, which stops with a panic if one fails:

- The bands are in order and cover every diameter.
- The report's bands add up to the stand's trees, and to its value before the road. The bands come
  from the trials and the stand from the saw, so this compares the chosen plan's total with exact
  cutting.
- Up to four trees get the same value from the trials as from exact cutting, by every pattern.
- When a run is refused for a log over 20,000,000, exact cutting finds such a log too.
- The trees' measurements are in their ranges, and the trials' merged patterns have the shape that
  the proof about overflow relies on.

Only tested:

- What the trials say that each size earns by each pattern, which takes sorting the trees by size,
  merging the patterns, and looking up and adding their logs. That's compared with exact cutting,
  and the plan with trying every plan on small stands. A slip there could choose a plan that earns
  less, or misstate a band or what the best pattern for each tree would earn, but couldn't misprice
  a log or an owner's share of the plan that's printed.
- That every run with a log over 20,000,000 is refused, and that the tree that's named has one.
- Reading the files, so that each line that isn't empty is one tree or one price, and refusing a tag
  that's repeated. The scanner that reads ordinary rows of trees is compared with the plain reader,
  and `test/agree.sh` gives it every diameter, height and bend.
- Refusing money with more than two decimals, and an owner that's a ditto mark.
- Handing each option on to the proved code, such as the bark, stump, kerf, costs and road.
- The estimates of height, the choice among plans that earn the same, and which owners pay the
  road's odd hundredths.
- Printing the report, the warnings and the lists. That includes the crew's instructions, the road's
  column, the minus sign on a loss, which names need quotes or a `'`, and that a list has every
  tree's rows once and in order.

Most of the lemmas are in `src/proofs`.
