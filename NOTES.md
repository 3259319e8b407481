# Notes

## Open questions about the spec
- **How few points are "too few"?** Taken as fewer than four, which a caller can lower to three, and
  also as too few to rule out chance. Any four points fit somewhere in a large star catalog.
- **Should many weak copies vouch for each other?** Taken as no, so the check for luck can drop most
  copies of a four-hole part in a picture of hundreds. That falls short of rule 5. A caller can lower
  `min_significance`.
- **How often may unrelated points match?** Taken as about one search in 1,000 by default. Where both
  sets have a long row among other points, it's about 20, which falls short of rule 5. Holding that to
  one by a higher default would drop real matches of small patterns.
- **Should near copies in a reference be merged for the caller?** Taken as no, since which points
  coincide depends on a scale that `add` doesn't know. They can hide a small part, which falls short of
  rule 5. The alternative is for `add` to take a distance to merge within.
- **May a large search give up some completeness for time?** Taken as yes, so it can miss a lesser
  match or a warning, which falls short of rules 5 and 6. Without that, large grids take minutes.
- **Which points are "coincident"?** Taken as those within twice the tolerance of each other, since
  two sightings of one point can be that far apart.
- **Whose units is the tolerance in?** The observed set's. The transform maps reference to observed.
- **Which set is the small one?** Either. So a reference that appears twice gives two matches, and
  "paired at most once" holds within each match.
- **What does "refused" look like?** The match is left out of the result. Only bad input fails.

## Rules that must always hold
1. No point of either set is paired twice in a match.
2. Every pair lies within my tolerance under the transform that I'm given, and its error is true.
3. I never get a mirror image unless I allowed it.
4. I never get a match that rests on too few points, or on points that coincide.
5. A pattern that's there is found, however it's turned, scaled or moved, and despite some missing
   points and clutter. One that isn't there is not.
6. If the pattern fits as well another way, I'm warned.
7. A match has its reference's name, and the matches with the most pairs come first.
8. Valid input is never refused, and a call always ends without a panic.

## Other rules that a user would notice
- Of exact copies of a point, only the first is ever paired.
- Pairs are listed in the order of their observed points.
- When two observed points want the same reference point, the closer gets it. That's judged under
  the fit, which a speck beside an outlying point can pull toward itself.
- Distinct pairs are counted in order, skipping each that coincides with one already counted. Along a
  chain of nearly coincident points, that can count fewer than the best choice would.
- A placement is a match of its own if better matches of its reference use under half of its observed
  points, with those that coincide counted once. Otherwise it's an alternative, or is dropped.
  Different references never compete.
- An alternative needs a significance of only 0, or 3 under `min_significance` if that's lower.
- Ties in the number of pairs go to the higher significance, to one decimal place, then the
  unmirrored, then the smaller turn.
- A placement is abandoned once both sets have over eight points for each pair in the area searched,
  unless it already has four pairs and a significance of 3.
- The tolerance has to be from 1e-60 to 1e60, so it can't be 0.
- Two references may have the same name.
- The same input always gives the same answer.
