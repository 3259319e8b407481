# Notes

## Open questions about the spec
- **What if half of an oversize part's holes fit only by taking the best of each one's measurements?** By
  rule 16 it's refused, since each hole's first listing decides whether half fit. So the order of a hole's
  measurements can matter for a part that's near the half. A part that fits with no strain on the range is
  found by whichever measurements fit.
- **Does a set have repeats if two different holes happen to coincide?** It counts as having them, since
  nothing tells them apart. So its answer for a part of the wrong size goes by the rules for repeats.

## Rules that must always hold
1. No point of either set is paired twice in a match.
2. Every pair lies within my tolerance under the transform that I'm given, and its error is true.
3. I never get a mirror image unless I allowed it.
4. I never get a match that rests on too few points, or on points that coincide.
5. A pattern that's there is found, however it's turned, scaled or moved, and despite some missing
   points and clutter. One that isn't there is not, but for a few searches in 1,000, even when both
   sets have up to four rows, which may cross, meet or run side by side.
6. If the pattern fits as well another way, or in another place that would be found on its own, I'm
   warned, whatever its size. That goes for every match.
7. A match has its reference's name, and the matches with the most distinct pairs come first.
8. Valid input is never refused, and a call always ends without a panic.
9. Listing a hole two or three times doesn't hide my part, and never counts as more support.
10. If I give a range of scales, every transform that I get keeps to it, and every pair lies within my
    tolerance under that very transform.
11. A pattern that's there at my scale is found, whatever fits at other scales.
12. Giving a scale doesn't make lucky matches more common than their significance says.
13. I never get a match that covers less of its part than I asked for.
14. A match that covers enough comes back just as it would without a least coverage.
15. A part that's all there comes back once, whole and rightly paired, however far apart its groups of
    holes are, and whichever holes are repeated.
16. Measuring a hole again, or listing it again in either set, never makes a part of the wrong size match.
17. A part of the right size is still found whole, however often its holes are measured.

The owner has decided how those are read:
- Too few means under `min_pairs`, or too few to rule out luck.
- Coincident means within twice the tolerance, which is in observed units.
- Wherever placements are compared or put in order, pairs that coincide in either set count as one.
  They're all still listed, unless that would break rule 17.
- Reference points that coincide are one hole, which is found if any of them is.
- Either set may be the small one. So a reference that appears twice gives two matches.
- A refused match is left out. Only bad input fails.
- Weak copies of a pattern needn't vouch for each other.
- A few lucky matches in 1,000 searches will do, as on shallow arcs. For sets with up to four rows, it's at
  most 5, with or without a range. The two sets having the same rows is no evidence.
- A placement that fits about as well, on at least half of a match's observed points, is that match's
  alternative, even if it's another match's too.
- A placement with at least half of its points in a fuller alternative isn't a match of its own.
- Nor is a lesser match whose only rivals are fuller placements that aren't returned, since it can't be
  warned of them.
- A large search may miss a lesser match. One with over 4,000 placements may miss some warnings too.
- Large grids may be slow, a distant speck may be paired, and a scale over 1e154 needn't be found.
- A streak or clump of clutter takes at most three times as long as that many scattered specks, and gives
  the same match. That factor goes only for a view that has other points around it. A pattern made only of
  such close points needn't be found in a very large index.
- A warning is worth a slow search, even for a large view of a far larger reference.
- `add` may index more triangles for a reference with copies.
- Rounding may put a scale outside my range by one part in 10^12.
- A placement that fits only outside my range is neither a match nor a warning.
- Points that aren't neighbors have to be found only if the range is at most 1% wide, and one side has
  at most 20 points and the other at most 2,000.
- If only some of an oversize part's holes can be brought within the tolerance, it matches once, with
  just those, if they're at least half. With fewer it isn't found, and rule 11 doesn't cover such a patch.
  About one in 100 parts of 20 holes that are 0.5% oversize may match on four or five holes all the same.
- A range may lower the significance of an exact fit of rounded coordinates, by rule 12.
- An alternative needn't reach the least coverage.
- Other shared shapes than rows, and holes on one pitch, may match. The limits in README.md are accepted,
  and so are the times to index and to count a huge crowd.

## Other rules that a user would notice
- Of exact copies of a point, only the first is ever paired.
- If holes that are paired several times would pull the fit away from others, a match pairs each hole once.
- Pairs are listed in the order of their observed points.
- When two observed points want the same reference point, the closer gets it. That's judged under
  the fit, which a speck beside an outlying point can pull toward itself.
- Distinct pairs are counted in order, skipping each that coincides with one already counted. Along a
  chain of nearly coincident points, that can count fewer than the best choice would.
- A placement isn't a match of its own if better matches of its reference use half of its observed points
  between them, with those that coincide counted once. If it fits about as well as the one that uses the
  most, it's an alternative of that one. Different references never compete.
- Of pairs that coincide in either set, only the closest counts toward significance, though all are listed.
- An alternative needs a significance of only 0, or 3 under `min_significance` if that's lower. A placement
  that could be luck is no warning for a match with fewer pairs, and only hides one if it's returned.
- Ties in the number of distinct pairs go to the higher significance, to one decimal place, then the
  unmirrored, then the smaller turn.
- Placements that share most of their pairs are one, unless they give at least three observed points
  different partners. So a far group that also fits a pitch along gets a warning.
- A placement is abandoned once both sets have over eight points for each pair in the area searched,
  unless it already has four pairs and a significance of 3.
- Once a match pairs at most a quarter of its reference, wrong guesses on its own points don't count
  against `patience`.
- In a large index, a triangle side gets only close votes and a quarter of `patience` if its points are
  far more crowded than the view as a whole, or under about 12 tolerances apart.
- The tolerance has to be from 1e-60 to 1e60, so it can't be 0.
- Two references may have the same name.
- The same input always gives the same answer.
- Coordinates count as rounded if most of the more crowded set is on a grid of 1, 0.1 and so on to 1e-6,
  whose step is at most 100 tolerances. That never takes a match under its significance without a range
  if it pairs half of the smaller set, and half of each set's points in its area. Without a range, rounding
  only counts against a match along rows. It doesn't if the match pairs all of a set, or those halves with
  at least seven pairs.
- Rounding, or several rows, only lower a significance if at worst they could take it under 6.
- A row counts as one of several only if it has unpaired points among the pairs, or in both sets.
  The rows of a regular grid or connector don't count.
- Three far apart pairs are looked for only if `min_pairs` is 3 and the smaller set has at most six points.
- With a range, a small placement on the points of a far fuller part of the wrong size that has repeats is
  at most a warning, unless the first listings alone would pass. So repeats can take away a false match.
- On a regular grid of nearly the right pitch, a corner that fits within the range is a match. With
  repeats it may not be.
- For coverage, a reference's holes are counted in order too. A point that coincides with holes already
  counted belongs to the first of them, and a hole is found if any of its points is paired.
- A match that's left out for its coverage takes its alternatives with it, and no other placement on its
  points becomes a match instead.
