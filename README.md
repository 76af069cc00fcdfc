# Logs Inside Standing Cedars

`cedars` tells a growers' cooperative what a stand of cedars is worth before it's felled. You give
it the measured trees, a sawmill's prices and some patterns for cutting a trunk into logs. It tries
every pattern on every tree, picks a few that a crew can remember, assigns them by tree diameter,
and totals each owner's proceeds.

## Running it

Run these from the project's top folder. The first line builds the program, and the second appraises
a stand whose figures are made up.

    stet build -o tmp/cedars
    tmp/cedars example/trees.csv example/prices.csv example/patterns.txt \
      --taper '2.1x - 2.2x^2 + 1.25x^3' --bark 4

```text
Tree diameter  Logs from the stump up (cm)  Trees       Value
under 29 cm    300 ...                         21   68,480.00
29 to 38.9 cm  400 400 300 ...                 14  136,860.00
39 cm and up   600 400 400 300 ...             13  264,510.00

Dots mean to repeat the last length.
Stop before a log whose thin end, without bark or bow, would be under:
  8 cm for a log of 300 cm
  10 cm for a log of 400 cm
  16 cm for a log of 600 cm

Owner        Trees  Estimated heights    Proceeds
Aoki            14                  3   38,980.00
Hayashi         18                  5  144,740.00
Mori            16                  6  286,130.00

Whole stand     48                 14  469,850.00

Cutting each tree by its own best pattern would earn 17,760.00 more.
```

With a mill's rates by the cubic meter, and the costs of felling and hauling, it works out what the
owners keep. This run begins with a warning, which "Trees to check" explains below.

    tmp/cedars example/trees.csv example/rates.csv example/patterns.txt \
      --taper '2.1x - 2.2x^2 + 1.25x^3' --bark 4 --felling 600 --hauling 8000

```text
cedars: trees with no log by the plan, but some by another pattern: 1 (the thickest is tree 11, 15.2 cm)
Tree diameter  Logs from the stump up (cm)  Trees       Value
under 25 cm    300 ...                         13    1,659.00
25 to 38.9 cm  600 300 ...                     22   80,988.20
39 cm and up   600 400 400 300 ...             13  147,112.80

Dots mean to repeat the last length.
Stop before a log whose thin end, without bark or bow, would be under:
  14 cm for a log of 300 cm
  10 cm for a log of 400 cm
  16 cm for a log of 600 cm

Owner        Trees  Estimated heights  Volume (m3)       Sales       Costs    Proceeds
Aoki            14                  3        2.368   38,215.40   27,344.00   10,871.40
Hayashi         18                  5        9.307  149,682.40   85,256.00   64,426.40
Mori            16                  6       18.342  310,798.20  156,336.00  154,462.20

Whole stand     48                 14       30.017  498,696.00  268,936.00  229,760.00

Cutting each tree by its own best pattern would earn 9,496.20 more.
```

With `--road`, the owners also share the cost of a road, by the volume of their logs. The report
then has a column "Of which road". The road is charged to no tree or log, so the rest of the report
stays as it was, and its bands add up to the stand's proceeds plus the road. This run prints a list
of the owners in place of the report:

    tmp/cedars example/trees.csv example/rates.csv example/patterns.txt \
      --taper '2.1x - 2.2x^2 + 1.25x^3' --bark 4 --felling 600 --hauling 8000 \
      --road 90000 --list owners

```text
cedars: trees with no log by the plan, but some by another pattern: 1 (the thickest is tree 11, 15.2 cm)
owner,trees,estimated_heights,proceeds,volume_m3,sales,costs,road
Aoki,14,3,3771.42,2.368,38215.40,34443.98,7099.98
Hayashi,18,5,36521.21,9.307,149682.40,113161.19,27905.19
Mori,16,6,99467.37,18.342,310798.20,211330.83,54994.83
```

There are four such lists, all in CSV: `--list trees`, `--list logs`, `--list owners` and
`--list mill`. The mill's list has the logs, volume and sales of each length and class that gets a
log, and counts those from trees with estimated heights. If any of the three costs is given, even as
0, the lists of trees and owners end with `volume_m3,sales,costs`, and the list of logs with
`volume_m3,hauling`. With `--road`, the list of owners has `road` after those.

## What it reads

**Trees** is CSV with these columns:

| Column | Meaning | Range |
|-|-|-|
| `tree` | A tag that no other tree in the stand has | |
| `owner` | Who gets the proceeds | |
| `diameter_cm` | Over the bark, 1.3 m above the ground | 0.1 to 1000, in tenths |
| `height_m` | Leave it empty to have it estimated | 1.31 to 120, in hundredths |
| `bend_cm` | The widest gap between the trunk and a 4 m straight edge | 0 to 100, in tenths |

Write each owner's name out. A file is refused if an owner, without the spaces around it, is just
one of the ditto marks `"`, `''`, `“`, `”`, `〃` and `同上`. No other marks are caught.

**Prices** is CSV with `length_cm` (50 to 12000), `diameter_cm` (1 to 1000) and the `price` of one
log (up to 20,000,000, in hundredths). A class runs from its diameter up to the next class of that
length, and the highest has no upper end. If the mill won't pay for oversize logs, price them at 0.
They're still cut and hauled, so with `--hauling` each of them loses money. A column `price_per_m3`,
with the same range, may stand beside `price` or in its place. Each row then fills just one of the
two.

Money, here or in an option, is refused if it's written with more than two decimals, even zeros. So
`12.000` is never taken for 12. A tree's measurements and the bark may have extra zeros.

In both files, a row is one line. A file is refused if any cell holds a line feed or a carriage
return, even in a column that isn't read. That catches a `"` typed as a ditto mark, but it also
refuses a spreadsheet's notes of several lines.

**Patterns** has one line for each pattern, with its log lengths in centimeters from the stump up.
Dots at the end repeat the last length, and `#` starts a comment.

| Option | Meaning | Default |
|-|-|-|
| `--taper FORMULA` | A trunk's relative width, from x = 0 at the tip to x = 1 at the ground. It's a polynomial up to `x^5`, and has to narrow all the way up. `x` is a cone. | required |
| `--bark PERCENT` | The share of a diameter that's bark, up to 50 | 0 |
| `--stump CM` | The stump's height, up to 120 | 20 |
| `--kerf CM` | The width of a saw cut, up to 10 | 1 |
| `--felling AMOUNT` | The cost of felling a tree, even one with no log, in a price's range | 0 |
| `--hauling AMOUNT` | The cost of hauling a cubic meter, in a price's range | 0 |
| `--road AMOUNT` | The cost of the road, for the whole stand, in a price's range | 0 |
| `--rules N` | The most instructions to give the crew | 3 |

An option that's given a value twice is refused, even if the two are the same.

It exits with 1 for a mistake in a file, 2 for a wrong option or a file that can't be read as UTF-8
text, and 3 if its output was lost. It also exits with 1, and names a tree, if any listed pattern
would cut a log whose price or hauling is over 20,000,000.

## Trees to check

A tree whose measurements look like a slip is called doubtful. It's priced like any other, but gets
a warning on standard error:

    tmp/cedars example/slips.csv example/prices.csv example/patterns.txt --taper x --list owners

```text
cedars: check tree B17: 305.0 cm thick and 20.00 m tall
cedars: check tree B19: 18.0 cm thick, but heights were measured only from 28.0 to 305.0 cm
owner,trees,estimated_heights,proceeds
Aoki,2,0,41150.00
Mori,2,1,6280.00
```

A measured tree is doubtful if it's under 20 or over 200 times as tall as it's thick. One whose
height is estimated is doubtful if its diameter is under three quarters of the thinnest measured
tree's, or over four thirds of the thickest's, even if those two are doubtful themselves. A tree
that's right on a limit isn't doubtful. The first 20 in the file are named, and any others are
counted.

A tree gets no log if its pattern's first one fails, as a long log does on a bent tree. It's still
felled, listed and charged for. If another listed pattern would give any such trees a log, one last
line counts them, doubtful or not, and names the thickest, or the first in the file among equals.
That's the warning about tree 11 in the runs above that have rates and costs.

Warnings change neither the output nor the exit code.

## How it works out a value

- A missing height comes from a least-squares fit of the measured heights to the logarithm of
  diameter, and is kept between the shortest and the tallest of them.
- One formula serves the whole stand. It's scaled to give each tree's measured diameter at 1.3 m.
- One saw cut fells the tree above its stump, and one more frees each log.
- A log's thin end is taken under the bark, and rounded down to a millimeter. Its bow is
  bend × (length / 4 m)², rounded up to a millimeter. The thin end less the bow is rounded down into
  a price class.
- A log's scaled diameter is that same width in whole centimeters, and 1000 at most. Its volume is
  the scaled diameter squared, times its length, rounded down to a thousandth of a cubic meter. A
  rate or the hauling, times that volume, is rounded down to a hundredth.
- A class pays if a log of just its diameter fetches at least its hauling, before anything is
  rounded, its volume included. So a rate pays just when it's at least the hauling. A length's limit
  is its thinnest class that pays. A log that reaches the limit is cut and hauled, even at a loss.
- Cutting stops where the pattern ends, or at the first log that doesn't fit or is under its limit.
  The rest is leftover top.
- A tree's value is what its logs fetch, less their hauling and its felling. It may be negative.
  Every tree is felled, even if the whole stand then loses money.
- An instruction gives one pattern to a band of whole centimeters of diameter at 1.3 m. The bands
  and patterns are those that leave the whole stand the most after costs.
- The road is shared out last, in proportion to each owner's volume. The parts are rounded down, and
  the hundredths that are left go one each to the owners who were rounded down the most, or in a tie
  to the one who's listed first. If the stand has no volume at all, the owners pay equal parts.

## How fast it is

On four idle cores, three million trees and 1,024 patterns take about 0.05 s and 25 MB, and listing
their logs takes about 0.08 s and 35 MB. `slow/district.sh tmp/cedars` times that. Set `COSTS=1` to
give it rates and costs, or `ROAD=1` to give it a road.

The program is quickest when each plot's tags count up, no cell needs quotes, and the file of trees
has no mistake and no empty row above its header. Millions of trees that get no log, with patterns
that begin with a thousand different lengths, take a few seconds.

## How sure it is

What's proved holds for every input that gets an answer. What's tested has held on the examples and
the random stands that were tried. The proofs are about the figures that the program works out, and
nothing proves that it never stops with an internal error.

These things are proved:

- A tree's logs, saw cuts, stump and top add up exactly to its height, and no wood is sold twice.
- The logs follow the pattern until one doesn't fit or is under its limit. A length's limit is its
  thinnest class that pays.
- Each log is put in the highest class that it reaches. Its diameter, volume, price and hauling are
  rounded down as described above.
- Each tree and each log is charged once, and what's kept is exactly sales less costs.
- Each owner is credited with their own trees, once each, and the owners add up to the stand.
- The owners' parts of the road add up to its cost, and each is within a hundredth of its exact
  share.
- The mill's list counts every log once, so it adds up to the stand's volume and sales.
- A measured height is never replaced, and an estimated one is marked.
- The crew gets no more instructions than were asked for.
- Each of the two kinds of warning takes in every tree that it should, once, and no other tree.

That the plan is the best one is only partly proved. The program first works out what each size of
tree would earn by each pattern, and that step is only tested. If it's right, then it's proved that
no other plan with that many instructions earns more. A slip there could choose a poorer plan, or
misstate a band's value or the report's last line, but it couldn't misprice a log or an owner's
share under the plan that's printed. Every run also checks that the bands add up to the stand
before the road, and stops if they don't.

These things are only tested:

- The files and the options are read and handed on correctly, and mistakes in them are refused.
- Missing heights are estimated as described above.
- A run with a log over 20,000,000 is refused.
- The road doesn't change which plan is chosen.
- Ties go the right way, between plans, between equally thick trees and for the road's odd
  hundredths.
- The report, the warnings and the lists print the figures that were worked out. Only a part of that
  is proved, for the lists of trees, owners and logs.

`stet prove` checks the proofs, and `stet test --scripts` runs the tests, which include the examples
on this page.
