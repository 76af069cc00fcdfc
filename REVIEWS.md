# Reviews

## 2027-01-09, after the road

No bug was found.

### What was tried
- A separate model in exact arithmetic, on about 5,000 drawn stands of up to 60,000 trees. They had
  the ends of the ranges, ties, odd names, rates, costs and roads. The plan, the report's figures,
  all four lists, the number of warnings and the refusals for a log over 20,000,000 all agreed.
- About 40,000 damaged files of trees, each read with and without an empty row above its header,
  which sends it to the plain reader. The answers were the same, and none panicked.
- Odd numbers, formulas, patterns, options and names that look like a spreadsheet's formulas. Files
  that were doubled, cut short, linked, piped in, or replaced or rewritten during a run. A run's own
  list as its input, and a full disk.
- 9.5 million of the largest trees at the highest prices and costs, which add up. Three million
  trees with an owner each and quoted names took 21 s at most, and 2.3 GB for the report. 262,144
  patterns on 2,000 trees took 1.4 s. Only made-up extremes took longer: 52 s for 5,000 unrelated
  patterns on 100,000 trees of up to 120 m, and minutes for those 9.5 million trees of 240 logs.

### For the owner to decide
Each of these follows the rules as they're written, but could hurt a user. The runs use `--taper x`
and the pattern `400 ...`.

1. **A ditto mark other than `"` becomes an owner.** With four trees whose owners are `A`, `〃`, `B`
   and `〃`, A and B are paid for one tree each, and an owner named `〃` gets the other two. There's
   no warning. `''`, `”` and `同上` do the same, and so does a `"` that a spreadsheet has saved as
   `""""`. Should such owners be refused?
2. **Oversize logs that are priced at 0, as README.md advises, are still cut and hauled.** Take 400 cm
   logs at 12,000 a cubic meter from 14 cm and at 0 from 40 cm, and `--hauling 8000`. A tree of 90 cm
   and 35 m then loses its owner 53,016.00, with no warning. Those logs count toward their part of
   the road too. Should logs that the mill won't pay for be left in the stand?
3. **A class so thin that its volume rounds to 0 always pays.** Take 400 cm logs at 3,000 a cubic
   meter from 1 cm and at 12,000 from 14 cm, and `--hauling 8000`. The crew is told to cut down to
   1 cm, and a tree of 30 cm and 22 m keeps 1,758.00. If the thin class begins at 2 cm, they're told
   14 cm, and it keeps 1,888.00. Should a rate that's under the hauling ever pay?
4. **If the stand has no volume, the owners pay for the road equally.** With `--road 9000`, an owner
   of one thin tree and an owner of two pay 4,500.00 each. But if just one tree gives a log, of
   0.115 cubic meters, its owner pays all 9,000.00. This is the open question in NOTES.md.
5. **A doubtful tree sways the estimates for other trees.** Take measured trees of 30 cm and 22 m,
   50 cm and 30 m, and 30.5 cm and 20 m, at the example's prices. Typing 305 for 30.5 takes an
   estimated tree of 40 cm from 14,470.00 to 12,640.00. The warning names only the mistyped tree.
   Should doubtful trees be left out of the fit?
6. **Names that differ invisibly are different, with no warning.** `ゴ` as one character and as two
   splits an owner over two lines that look the same, and so does a zero-width space. Tree `1`
   entered again with a byte-order mark before its tag is paid for twice. Look-alike names are
   settled as different, but nobody could see these in a file. Should they get a warning?
