# Notes

## Open questions about the spec
There are none.

## Rules that must always hold
The owner has accepted every limit that README.md lists, so these hold within those limits. Points
coincide if they're within twice the tolerance of each other, which is in observed units.

1. No point of either set is paired twice in a match.
2. Every pair lies within my tolerance under the very transform that I'm given, and its error is true.
   If I give a range of scales, that transform keeps to it, to one part in 10^12.
3. I never get a mirror image unless I allowed it.
4. I never get a match that rests on points that coincide, or on too few points. Too few means under
   `min_pairs`, or too few to rule out luck.
5. A pattern that's there is found, however it's turned, scaled or moved, and despite some missing
   points and clutter. If it's there at my scale, it's found whatever fits at other scales.
6. A pattern that isn't there is not found, but for a few searches in 1,000, and giving a scale doesn't
   make lucky matches more common than their significance says. Having the same rows is no evidence: sets
   with up to four, which may cross, meet or run side by side, match in at most 5 searches of 1,000, with
   or without a range.
7. If the pattern fits as well another way, or in another place that would be found on its own, I'm
   warned, whatever its size and even if that makes the search slow. That goes for every match.
8. A match has its reference's name, and the matches with the most distinct pairs come first.
9. Valid input is never refused, and a call always ends without a panic. A refused match is just left out.
10. A part of the right size that's all there comes back once, whole and rightly paired, however far apart
    its groups of holes are, whichever holes are repeated and however often they're measured.
11. Measuring a hole again, or listing it again in either set, never counts as more support, and never
    makes a part of the wrong size match.
12. I never get a match that covers less of its part than I asked for, and one that covers enough comes
    back just as it would without a least coverage.

## Other rules that a user would notice
### Pairs and repeats
- Pairs are listed in the order of their observed points.
- When two observed points want the same reference point, the closer gets it. That's judged under
  the fit, which a speck beside an outlying point can pull toward itself.
- Of exact copies of a point, only the first is ever paired.
- Distinct pairs are counted in order, skipping each that coincides with one already counted. Along a
  chain of nearly coincident points, that can count fewer than the best choice would. For coverage, a
  reference's holes are counted in order too, and a point belongs to the first hole that it coincides with.

### Matches and their alternatives
- Placements that share most of their pairs are one, unless they give at least three observed points
  different partners. So a far group that also fits a pitch along gets a warning.
- Only placements of the same reference compete, and observed points that coincide count once. One that
  has half of its points in better matches between them is an alternative of the match that uses the
  most, if it fits about as well.
- An alternative needs a significance of only 0, or 3 under `min_significance` if that's lower. A placement
  that could be luck is no warning for a match with fewer pairs, and only hides one if it's returned.
- Ties in the number of distinct pairs go to the higher significance, to one decimal place, then the
  unmirrored, then the smaller turn.
- A match that's left out for its coverage takes its alternatives with it, and no other placement on its
  points becomes a match instead.

### Significance
- Of pairs that coincide in either set, only the closest counts toward significance.
- A row counts as one of several only if it has unpaired points among the pairs, or in both sets, and the
  rows of a regular grid or connector don't count. Several rows, like rounding, only lower a significance
  if at worst they could take it under 6.
- Coordinates count as rounded if most of the more crowded set is on a grid of 1, 0.1 and so on to 1e-6,
  whose step is at most 100 tolerances. That never takes a match under its significance without a range
  if it pairs half of the smaller set, and half of each set's points in its area. Without a range, rounding
  doesn't count against a match that pairs all of a set, or those halves with at least seven pairs.

### With a range of scales
- Three far apart pairs are looked for only if `min_pairs` is 3 and the smaller set has at most six points.
- A small placement on the points of a far fuller part of the wrong size that has repeats is at most a
  warning, unless the first listings alone would pass. So repeats can take away a false match.
- On a regular grid of nearly the right pitch, a corner that fits within the range is a match. With
  repeats it may not be.

### How far a search goes
- A placement is abandoned once both sets have over eight points for each pair in the area searched,
  unless it already has four pairs and a significance of 3.
- Once a match pairs at most a quarter of its reference, wrong guesses on its own points don't count
  against `patience`.
- In a large index, a triangle side gets only close votes and a quarter of `patience` if its points are
  far more crowded than the view as a whole, or under about 12 tolerances apart.
