# Logs Inside Standing Cedars

`cedars` predicts which logs each measured tree would yield. It tries every listed cutting pattern
on every tree, picks a few that a crew can remember, assigns them by tree diameter, and totals each
owner's proceeds.

    stet build -o tmp/cedars
    tmp/cedars example/trees.csv example/prices.csv example/patterns.txt \
      --taper '2.1x - 2.2x^2 + 1.25x^3' --bark 4

```text
Tree diameter  Logs from the stump up (cm)  Trees       Value
under 29 cm    300 ...                         21   68,480.00
29 to 38.9 cm  400 400 300 ...                 14  136,860.00
39 cm and up   600 400 400 300 ...             13  264,510.00

Dots mean to repeat the last length.
Stop before a log whose thin end, without bark or bow, would be under:
  8 cm for a log of 300 cm
  10 cm for a log of 400 cm
  16 cm for a log of 600 cm

Owner        Trees  Estimated heights    Proceeds
Aoki            14                  3   38,980.00
Hayashi         18                  5  144,740.00
Mori            16                  6  286,130.00

Whole stand     48                 14  469,850.00

Cutting each tree by its own best pattern would earn 17,760.00 more.
```

The example's figures are made up. Add `--list trees`, `--list logs` or `--list owners` to get CSV
in place of the report.

## What it reads

**Trees** is CSV with these columns:

| Column | Meaning | Range |
|-|-|-|
| `tree` | A tag that no other tree in the stand has | |
| `owner` | Who gets the proceeds | |
| `diameter_cm` | Over the bark, 1.3 m above the ground | 0.1 to 1000, in tenths |
| `height_m` | Leave it empty to have it estimated | 1.31 to 120, in hundredths |
| `bend_cm` | The widest gap between the trunk and a 4 m straight edge | 0 to 100, in tenths |

**Prices** is CSV with `length_cm` (50 to 12000), `diameter_cm` (1 to 1000) and the `price` of one
log (up to 20,000,000, in hundredths). A class runs from its diameter up to the next class of that
length, and the highest has no upper end. If the mill won't pay for oversize logs, price them at 0.

**Patterns** has one line for each pattern, with its log lengths in centimeters from the stump up.
Dots at the end repeat the last length, and `#` starts a comment.

| Option | Meaning | Default |
|-|-|-|
| `--taper FORMULA` | A trunk's relative width, from x = 0 at the tip to x = 1 at the ground. It's a polynomial up to `x^5`, and has to narrow all the way up. `x` is a cone. | required |
| `--bark PERCENT` | The share of a diameter that's bark, up to 50 | 0 |
| `--stump CM` | The stump's height, up to 120 | 20 |
| `--kerf CM` | The width of a saw cut, up to 10 | 1 |
| `--rules N` | The most instructions to give the crew | 3 |

It exits with 1 for a mistake in a file, 2 for a wrong option or a file that can't be read as UTF-8
text, and 3 if its output was lost.

## How it works out a value

- A missing height comes from a least-squares fit of the measured heights to the logarithm of
  diameter, and is kept between the shortest and the tallest of them.
- The formula is scaled to give each tree's measured diameter at 1.3 m.
- One saw cut fells the tree above its stump, and one more frees each log.
- A log's thin end is taken under the bark, and rounded down to a millimeter. Its bow is
  bend × (length / 4 m)², rounded up to a millimeter. The thin end less the bow is rounded down into
  a price class.
- Cutting stops where the pattern ends, or at the first log that doesn't fit or is too thin for any
  class. The rest is leftover top.
- An instruction gives one pattern to a band of whole centimeters of diameter. The bands and
  patterns are those that earn the most from the whole stand.

On four idle cores, three million trees and 1,024 patterns take about 0.03 s and 25 MB. Listing
their logs takes 0.06 s and 35 MB, apart from storing the text. `slow/district.sh tmp/cedars` times
that. It's quickest when each plot's tags count up and no cell needs quotes. A file of trees that
has a mistake, or a line break in a cell, may be read again on one core.

## How sure it is

Trees are cut in two ways. Exact cutting takes one log at a time, and gives the rows of the list of
trees. Vector loops work in floats, and turn to exact arithmetic for a thin end that's in doubt.
They give the report and the lists of logs and owners.

Proved, for every input:

- In exact cutting, a tree's logs, saw cuts, stump and top add up exactly to its height, and no logs
  overlap. The logs follow the pattern, which stops early only at a log that doesn't fit or wouldn't
  sell.
- In exact cutting, each log gets the highest class of its length that its thin end, less its bow,
  reaches. The thin end is the formula's exact value, rounded down.
- The owners' totals add up to the stand's value.
- There are no more instructions than were asked for.

Checked on every run: the bands are in order and cover every diameter, and the stand's value comes
out the same from trying the patterns as from cutting the trees by the chosen plan. Both of those
are vector loops, and they share their arithmetic for a thin end.

Only tested:

- The vector loops agree with exact cutting for every pattern, even on the edge of a class.
- Each tree's value is that of its logs, cut by the pattern for its band, and an owner's total is
  the sum of that owner's trees.
- A measured height is kept, and any other is marked as estimated in the lists. That's proved of a
  plain version, which tests compare with the one that runs.
- No other plan earns more. That's compared with trying every plan on small stands.
- The estimates of height, reading the files, and writing the report and the lists as text.
