# Notes

## Open questions
None.

## Rules that must always hold
1. My tree's logs, saw cuts, stump and leftover top add up exactly to its height in centimeters.
2. A log is never priced as thicker than it is. Its diameter is rounded down into the highest class
   that it reaches.
3. An estimated height is always marked, and a height that I measured is never replaced.
4. I'm credited with my own trees, each of them once, and the owners' totals add up to the stand's.
5. The crew gets no more instructions than were asked for, exactly one of them fits each tree, and
   no other set of that many would leave the stand more after costs.
6. The fast loops price every tree exactly as cutting it log by log does.
7. In a file that's accepted, every line below the header that isn't an empty row is one tree, or
   one price. None is lost.
8. Every doubtful tree is named or counted, once, and no other tree is.
9. For each tree, each owner and the stand, sales less costs is exactly what's kept, and every tree
   and log is charged once.
10. The mill's list counts every log once, so it adds up to the stand's volume and sales.
11. The road is a cost of the owners and the stand, and of no tree, log or band, so it never changes
    how a tree is cut or what it's worth. Our parts add up to exactly its amount. Mine is less than
    a hundredth away from my exact proportion of the stand's volume, if the stand has any.
12. No number is rounded as it's read, and no money that's written with over two decimals is
    accepted, even if they're zeros. Its decimals are the digits after its point, whatever exponent
    follows, so `1.000e3` is refused and `12000e-3` is 12.
13. A length's limit is its thinnest class that pays, so it's never one that loses money on a log of
    just its diameter, before rounding.
14. Every tree that gets no log by the plan, but would by another listed pattern, is counted once,
    and no other tree is. Any such log counts, even one that would fetch nothing or lose money.

## Other rules
These are the ones that neither SPEC.md nor README.md gives.

- In the CSV inputs, columns may come in any order and any case. Other columns and empty rows are
  ignored. A column that's read can't be there twice.
- A pattern's line may end with any of Unicode's line breaks. In the CSV inputs, a row ends with LF
  or CR LF, and a lone CR is refused.
- A cell that spans lines is refused at the line where it begins. A quote that's never closed gets
  the same message, since it may be a single ditto mark.
- Tags and owners are told apart by their exact spelling, apart from spaces around it, including
  full-width and no-break ones. So names that only look alike are different, such as `Aoki` and
  `aoki`, or `7` and `07`. Owners are listed in the order of their first trees.
- If the measured trees all have one diameter, or the thicker ones are shorter, every estimated
  height is their mean. If no height was measured, the stand is refused.
- Of plans that earn the same, the one with the fewest instructions is chosen, and of patterns that
  earn the same in a band, the one that's listed first.
- A band begins at the smallest measured diameter in it, so sizes that no tree has fall in the band
  below.
- A log that's above the place where cutting stops doesn't get a run refused for being over
  20,000,000. Just one tree is named in that refusal, however many have such a log.
- A stand is refused if its value might not fit in 64 bits, or if its costs wouldn't with the road.
  That takes over 19 million trees, or over 9 million with costs.
- Warnings come before the report or the list, so they're given even if that is cut short or lost. A
  run that's refused gives none. A control character in a tag is escaped, so that each warning is
  one line.
- In a list, a name or a tag that a spreadsheet would run as a formula gets a `'` before it. A
  negative amount never does, and is in quotes only if a name puts its whole row in them.
