# Notes

## Open questions
None.

## Rules that must always hold
1. My tree's logs, saw cuts, stump and leftover top add up exactly to its height in centimeters.
2. A log is never priced as thicker than it is. Its diameter is rounded down into the highest class
   that it reaches.
3. An estimated height is always marked, and a height that I measured is never replaced.
4. I'm credited with my own trees, each of them once, and the owners' totals add up to the stand's.
   So our parts of the road add up to exactly its amount.
5. The crew gets no more instructions than were asked for, exactly one of them fits each tree, and
   no other set of that many would leave the stand more after costs.
6. The fast loops price every tree exactly as cutting it log by log does.
7. In a file that's accepted, every line below the header that isn't an empty row is one tree, or
   one price. None is lost.
8. Every doubtful tree is named or counted, once, and no other tree is.
9. For each tree, each owner and the stand, sales less costs is exactly what's kept, and every tree
   and log is charged once.
10. The mill's list counts every log once, so it adds up to the stand's volume and sales.
11. The road never changes how a tree is cut, or what a tree is worth.
12. My part of the road is less than a hundredth away from my exact proportion of the stand's
    volume, if the stand has any.
13. No money that's written with over two decimals is accepted, even if they're zeros.
14. No length's limit is a class that loses money on a log of just its diameter, before rounding.
15. Every tree that gets no log by the plan, but would by another listed pattern, is counted once,
    and no other tree is.

## Other rules
- A bend acts only through a log's bow, which comes off its thin end before it's classed.
- One polynomial serves the whole stand.
- A class has either a price for one log or a rate for a cubic meter, and one list may have both
  kinds. A rate and the hauling go by the log's own volume, after that is rounded down.
- A tree's size is its diameter at breast height alone.
- A class pays if a log of just its diameter fetches at least its hauling, before anything is
  rounded. Cutting stops before a log that's under its length's thinnest class that pays. Any other
  log is cut and hauled, even at a loss, and every tree is felled, even if the stand then loses
  money.
- The road is among the costs of the owners and the stand, and of no tree, log or band. So the
  bands' values add up to the stand's proceeds plus the road.
- Each part of the road is rounded down. The hundredths that are left go one each to the owners who
  were rounded down the most, and in a tie to the one who's listed first.
- A run is refused if any listed pattern, chosen or not, would cut a log whose price or hauling is
  over 20,000,000. A log above the place where cutting stops doesn't count. Just one tree is named,
  however many have such a log.
- A tree is doubtful if its measured height is under 20 or over 200 times its diameter. One with an
  estimated height is doubtful if its diameter is under 3/4 of the thinnest, or over 4/3 of the
  thickest, of all the trees with measured heights, doubtful or not. A tree right on a limit isn't.
- A doubtful tree is priced like any other. The first 20 are named on standard error, in the file's
  order, and the rest are counted. A run that's refused gives no warnings.
- Warnings come before the report or the list, so they're given even if that is cut short or lost.
  A control character in a tag is escaped, so that each warning is one line.
- Of plans that earn the same, the one with the fewest instructions is chosen, and of patterns that
  earn the same in a band, the one that's listed first.
- A band begins at the smallest measured diameter in it, so sizes that no tree has fall in the band
  below.
- A tree that yields no log is still listed and counted as felled, and is charged for that.
- In the warning about such trees, any log that another pattern would cut counts, even one that
  would fetch nothing or lose money.
- Tags and owners are told apart by their exact spelling, apart from spaces around it, including
  full-width and no-break ones. So names that only look alike are different, such as `Aoki` and
  `aoki`, or `7` and `07`. Owners are listed in the order of their first trees.
- If the measured trees all have one diameter, or the thicker ones are shorter, every estimated
  height is their mean. If no height was measured, the stand is refused.
- A number is never rounded as it's read. It's refused if it has too many decimals, but a tree's
  measurements and the bark may have extra zeros.
- Money's decimals are the digits after its point, whatever exponent follows. So `1.000e3` is
  refused, and `12000e-3` is 12.
- In the CSV inputs, columns may come in any order and any case. Other columns and empty rows are
  ignored. A column that's read can't be there twice.
- A pattern's line may end with any of Unicode's line breaks. In the CSV inputs, a row ends with LF
  or CR LF, and a lone CR is refused.
- A cell that spans lines is refused at the line where it begins. A quote that's never closed gets
  the same message, since it may be a single ditto mark.
- In a list, a name or a tag that a spreadsheet would run as a formula gets a `'` before it. A
  negative amount never does, and is in quotes only if a name puts its whole row in them.
- A stand is refused if its value might not fit in 64 bits, or if its costs wouldn't with the road.
  That takes over 19 million trees, or over 9 million with costs.
