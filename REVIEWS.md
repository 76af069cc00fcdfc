# Reviews

## 2027-01-09, after the road

No bug was found.

### What was tried
- A separate model in exact arithmetic, on about 5,000 drawn stands of up to 60,000 trees. They had
  the ends of the ranges, ties, odd names, rates, costs and roads. The plan, the report's figures,
  all four lists, the number of warnings and the refusals for a log over 20,000,000 all agreed.
- About 40,000 damaged files of trees, each read with and without an empty row above its header,
  which sends it to the plain reader. The answers were the same, and none panicked.
- Odd numbers, formulas, patterns, options and names that look like a spreadsheet's formulas. Files
  that were doubled, cut short, linked, piped in, or replaced or rewritten during a run. A run's own
  list as its input, and a full disk.
- 9.5 million of the largest trees at the highest prices and costs, which add up. Three million
  trees with an owner each and quoted names took 21 s at most, and 2.3 GB for the report. 262,144
  patterns on 2,000 trees took 1.4 s. Only made-up extremes took longer: 52 s for 5,000 unrelated
  patterns on 100,000 trees of up to 120 m, and minutes for those 9.5 million trees of 240 logs.

### For the owner to decide
Each of these follows the rules as they're written, but could hurt a user. The runs use `--taper x`
and the pattern `400 ...`.

1. **A ditto mark other than `"` becomes an owner.** With four trees whose owners are `A`, `〃`, `B`
   and `〃`, A and B are paid for one tree each, and an owner named `〃` gets the other two. There's
   no warning. `''`, `”` and `同上` do the same, and so does a `"` that a spreadsheet has saved as
   `""""`. Should such owners be refused?
2. **Oversize logs that are priced at 0, as README.md advises, are still cut and hauled.** Take 400 cm
   logs at 12,000 a cubic meter from 14 cm and at 0 from 40 cm, and `--hauling 8000`. A tree of 90 cm
   and 35 m then loses its owner 53,016.00, with no warning. Those logs count toward their part of
   the road too. Should logs that the mill won't pay for be left in the stand?
3. **A class so thin that its volume rounds to 0 always pays.** Take 400 cm logs at 3,000 a cubic
   meter from 1 cm and at 12,000 from 14 cm, and `--hauling 8000`. The crew is told to cut down to
   1 cm, and a tree of 30 cm and 22 m keeps 1,758.00. If the thin class begins at 2 cm, they're told
   14 cm, and it keeps 1,888.00. Should a rate that's under the hauling ever pay?
4. **If the stand has no volume, the owners pay for the road equally.** With `--road 9000`, an owner
   of one thin tree and an owner of two pay 4,500.00 each. But if just one tree gives a log, of
   0.115 cubic meters, its owner pays all 9,000.00. This is the open question in NOTES.md.
5. **A doubtful tree sways the estimates for other trees.** Take measured trees of 30 cm and 22 m,
   50 cm and 30 m, and 30.5 cm and 20 m, at the example's prices. Typing 305 for 30.5 takes an
   estimated tree of 40 cm from 14,470.00 to 12,640.00. The warning names only the mistyped tree.
   Should doubtful trees be left out of the fit?
6. **Names that differ invisibly are different, with no warning.** `ゴ` as one character and as two
   splits an owner over two lines that look the same, and so does a zero-width space. Tree `1`
   entered again with a byte-order mark before its tag is paid for twice. Look-alike names are
   settled as different, but nobody could see these in a file. Should they get a warning?

## 2027-01-09, a second look

No bug was found. The program was the same as in the review above, whose questions are still open.

### What was tried
- A new exact model, on about 600 drawn stands of 70,000 to 280,000 trees, run on one, three and
  four cores. They had many trees that are alike, very short rows, names of about 64 bytes, long
  stretches with no measured height, a million empty rows, and a few plans of over 16 instructions.
  The plan, the crew's limits, the warnings' text and all four lists agreed, though a list of over
  2.5 million logs wasn't compared. So did 64 small stands under valgrind, which has no AVX-512.
- 1.2 million tags and owners made of signs, quotes and separators. The lists of trees and logs gave
  the same names, no two owners became one, and every loss kept its minus sign. A tag that begins
  with `ID` is in quotes in one list and not in the other, which a reader of CSV doesn't see.
- A reader and a writer that stall for over two minutes, a non-blocking pipe, signals during a list,
  and closed standard output or error. No run that was cut short exited with 0.
- A file of 1.2 GB, read directly, from a pipe and with a repeated tag at its end, in 3 s at most.
- Mills with many lengths, on a million bent trees. 161,051 patterns of 11 lengths took 5.5 s, and
  10,201 patterns of 101 lengths took 12 s.

### For the owner to decide
These could hurt a user, and none gets a warning. Unless they say otherwise, the runs use the
example's prices, `--taper x` and the pattern `400 ...`.

7. **A point between thousands is read as a decimal point.** A rate of `12.000` is taken as 12, so a
   tree of 30 cm and 22 m, with one class from 14 cm, fetches 5.65 and not 5,664.00. `--road 9.000`
   charges 9.00. NOTES.md says that a number with too many decimals is refused, and `12.345` is, but
   extra zeros are let through. That looks deliberate, since a test reads a diameter of `999.90`,
   and nothing is rounded. Should money with three decimals always be refused?
8. **A large bent tree can be felled and left whole.** Take ten copies of the example's trees, with
   new tags, and add `49,Ueda,50,28,13`. Use the example's patterns, taper and bark, and
   `--felling 600`. The tree's first log of 600 cm has too much bow, so cutting stops there and Ueda
   owes 600.00. By `400 300 ...` its logs would fetch 13,510.00. Should the crew be told to try a
   shorter log, or should such trees be named?
9. **Measured trees of nearly one diameter give estimates that jump.** With trees of 30 cm and 18 m,
   and 30.1 cm and 26 m, a tree of 29.9 cm is given 18 m and 4,910.00, and one of 30.2 cm is given
   26 m and 7,150.00. Swap the two heights, and both are given 22 m. Should so narrow a sample give
   the mean, as one diameter does?
10. **Of an option that's given twice, only the last counts.** `--road 9000 --road 500` charges
    500.00, though the user may have meant two stretches of road. Should that be refused?

## 2027-01-09, the owner's answers

All ten questions are settled. Numbers 1, 3, 7, 8 and 10 changed the program, and the rest stay as
they were.
