# Notes

## Open questions
SPEC.md is a brief, so each of these was decided here. The cooperative should confirm them.

- **What does a bend cost?** Prices go only by length and thin-end diameter, so a bend has to act
  through one of those. A log's bow is taken off its thin end before it's classed. A mill that pays
  by straightness grades would need another column in the price list.
- **What kind of formula?** A polynomial in the relative distance from the tip, up to the fifth
  power, which is the usual form of a relative taper curve. One formula serves the whole stand.
- **Are prices for a log or for a cubic meter?** For a log. Mills work out volume by different
  rules, and a list by volume converts once, row by row.
- **What does "by tree size" mean?** By diameter at breast height alone, in whole centimeters,
  since a crew can measure that at the tree.
- **Are proceeds net of costs?** No. The brief gives no costs for felling or hauling.
- **Should a height be estimated far from the trees that were measured?** It is, and is marked like
  any other estimate. If only a 60 cm tree was measured, at 32 m, a 14 cm tree gets 32 m too, which
  at the example's prices is 1,020 where 11 m would give 360. The stand could be refused, or the
  report could warn.
- **Should an unlikely measurement be questioned?** Anything in range is accepted. A diameter typed
  as 305 for 30.5 earns 37,300 in place of 7,930 on a 20 m tree at the example's prices. And on a
  tree barely over 1.3 m, the formula makes the wood near the ground many times its diameter, which
  matters only if the mill buys logs of about a meter or less.
- **Are names that look alike the same?** No. `Aoki` and `aoki` are two owners, and `7`, `07` and a
  full-width `７` are three trees. So are names that differ by a zero-width character, or in how an
  accent was typed. Merging them would catch more slips, but could join two people.

## Rules that must always hold
1. My tree's logs, saw cuts, stump and leftover top add up exactly to its height in centimeters.
2. A log is never priced as thicker than it is. Its diameter is rounded down into the highest class
   that it reaches.
3. An estimated height is always marked, and a height that I measured is never replaced.
4. I'm credited with my own trees, each of them once, and the owners' totals add up to the stand's
   value.
5. The crew gets no more instructions than were asked for, exactly one of them fits each tree, and
   no other set of that many would earn more.
6. The fast loops price every tree exactly as cutting it log by log does.
7. In a file that's accepted, every line below the header that isn't an empty row is one tree, or
   one price. None is lost.

## Other rules
- Of plans that earn the same, the one with the fewest instructions is chosen, and of patterns that
  earn the same in a band, the one that's listed first.
- A band begins at the smallest measured diameter in it, so sizes that no tree has fall in the band
  below.
- A tree that yields no log is still listed and counted as felled, with a value of 0.
- Tags and owners are told apart by their exact spelling, apart from spaces around it, including
  full-width and no-break ones. Owners are listed in the order of their first trees.
- If the measured trees all have one diameter, or the thicker ones are shorter, every estimated
  height is their mean. If no height was measured, the stand is refused.
- A number with too many decimals is refused, and never rounded.
- In the CSV inputs, columns may come in any order and any case. Other columns and empty rows are
  ignored. A column that's read can't be there twice.
- A pattern's line may end with any of Unicode's line breaks. In the CSV inputs, a row ends with LF
  or CR LF, and a lone CR is refused.
- A cell that spans lines is refused at the line where it begins. A quote that's never closed gets
  the same message, since it may be a single ditto mark.
- In a list, a name or a tag that a spreadsheet would run as a formula gets a `'` before it.
- A stand is refused if its value might not fit in 64 bits, which takes over 19 million trees.
