# pointmatch
This Stet package finds a small arrangement of points within a larger one, despite rotation, scaling,
missing points and clutter. Use it to recognize star fields, survey markers or drilled holes. You add
*reference* sets to an index, and give it the points that you *observed*. It tells you which references
are there, which point is which, and how each reference was turned, scaled and moved.

It's proved that no point is paired twice, that every pair is within your tolerance, and that a mirror
image matches only if you allow it. That a pattern is found when it's there, and seldom when it isn't, is
only tested. [What's proved](#whats-proved) has the details, and [Limits](#limits) says where a search can
go wrong.

## Running a search
Add the package to your project with `stet add DIR geometry/pointmatch`, where DIR is this folder. Then put
this in src/main.stet, and run it with `stet run src/main.stet`.

```stet
import geometry/pointmatch { Index, Options, Point, ScaleRange }

fn points(coordinates: [(F64, F64)]) -> List<Point> { coordinates.map(((x, y)) => Point { x, y }) }

fn main() {
  var index = Index()
  _ = index.add("bracket", points([(0, 0), (40, 0), (55, 20), (30, 45), (5, 30)]))

  // Four of its five holes, doubled in size and turned, and a speck of dirt.
  observed = points([(100.1, 80), (60, 109.9), (45, 40), (10, 60), (40, 10.1)])
  for found in index.find(observed, Options { tolerance: 0.5 }) {
    Console.print("{found.name} at scale {found.placement.transform.scale().to_fixed(1)}")
    if found.is_ambiguous() { Console.print("warning: it fits in other ways too") }
    for pair in found.placement.pairs {
      Console.print("hole {pair.reference} is point {pair.observed}")
    }
  }

  // If you know the scale, say so. At about 3, those holes aren't this bracket's.
  known = Options { tolerance: 0.5, scales: ScaleRange { lowest: 2.99, highest: 3.01 } }
  Console.print("{index.find(observed, known).size} matches at scale 3")

  // Ask for at least three quarters of a part.
  for found in index.find(observed, Options { tolerance: 0.5, min_coverage: 0.75 }) {
    Console.print("{found.coverage} of the {found.name}")
  }
}
```

It prints this:

```text
bracket at scale 2.0
hole 1 is point 0
hole 2 is point 1
hole 3 is point 3
hole 4 is point 4
0 matches at scale 3
0.8 of the bracket
```

[demo/main.stet](demo/main.stet) is a longer example, which `stet build demo/main.stet -o tmp/demo` builds.

### What you get
`find` returns a `Match` for each appearance of each reference, with the most pairs first. If nothing
matches, the list is empty. Either set may be the larger, and they need only overlap. Two references may
have the same name, and the same input always gives the same answer.

| A match's | Is |
|-|-|
| `reference`, `name` | The number that `add` returned, and the name that you gave |
| `placement.transform` | The least squares fit of the pairs, from reference to observed. It has `apply(point)`, `inverse()`, `scale()`, `angle()`, `shift` and `is_mirrored` |
| `placement.pairs` | For each pair, its positions in the `reference` and `observed` lists, and its leftover `error` |
| `placement.rms_error()`, `placement.max_error()` | Summaries of those errors |
| `alternatives` | Warnings: other placements that fit about as well, on at least half of its observed points. One may belong to several matches. Each has a `symmetry`, which is `mirrored`, `scaled`, `rotated` or `shifted` |
| `significance` | An estimate. At n, about one search of unrelated points in 10^n would do as well |
| `coverage` | The share of its reference's holes, stars or marks that were found, from 0 to 1 |

A *placement* is one way to lay a reference over the observed points. It isn't a match of its own if half
of its points are in better matches of its reference, or in a fuller alternative. Nor is it if it would
have no warning, though a fuller placement has half of its points.

Two points of a set *coincide* if they're within twice the tolerance of each other as observed, as repeated
measurements of one hole are. Wherever placements are compared, pairs that coincide in either set count as
one. They're all listed, unless they'd pull the fit away from other holes, and then each hole is paired once.

### Options
Only `tolerance` has to be given.

| Option | Default | Meaning |
|-|-|-|
| `tolerance` | | How far a point may be off, in observed units, from 1e-60 to 1e60. Three standard deviations of the noise is about right |
| `allow_mirror` | false | Whether mirror images match. You need it if only one set's y axis points down |
| `min_pairs` | 4 | The fewest pairs, from 3 up. Pairs that coincide count as one |
| `min_significance` | 3 | Refuses matches that could be luck. `-F64.infinity()` turns that off |
| `alternative_share` | 0.9 | How many pairs an alternative needs, as a share of its match's. Pairs that coincide count as one here too |
| `neighbors` | 16 | How many neighbors each observed point makes triangles with. `Index(neighbors: 12)` sets the same for references |
| `patience` | 4 | How many of a triangle side's best voted transforms may fail in a row |
| `scales` | none | The `lowest` and `highest` scale, in observed units per reference unit. Both are included, and each is from 1e-60 to 1e60. They may be equal, but the lowest can't be over the highest |
| `min_coverage` | 0 | Leaves out any match whose `coverage` is less than this, which is from 0 to 1 |

`add` and `find` fail with a `Problem` for a coordinate that isn't a number within 1e60 of 0, a
reference with fewer than three different points, or a bad `tolerance`, `min_significance`,
`alternative_share`, `scales` or `min_coverage`. Setting `min_pairs` under 3, `neighbors` under 2 or
`patience` under 1 panics as the options are built.

### Asking for most of a part
A part of five holes with one hidden has a `coverage` of 0.8. Clutter doesn't lower it, and each
appearance has its own. Reference points that coincide at the match's scale count as one hole, which is
found if any of them is paired. So listing a hole twice changes nothing.

`min_coverage: 0.75` asks for three quarters of each part, whatever its size, and a match with exactly
that much stays. The matches that stay keep their order, pairs, significance and alternatives, and an
alternative needn't cover that much itself. It works with every other option, and doesn't make a search
faster. Leave it at 0 for a small view of a large reference, such as a star catalog.

### Searching at a known scale
With `scales`, a search changes in four ways.

- **The fit keeps to the range.** It's the least squares fit among those scales. So a part that's
  slightly oversize is found at the range's end, and its errors show it. If only some of its holes can
  be brought within the tolerance, it matches with just those, and not at all if they're under half.
  Whether half fit goes by each hole's first listing in each set, so measuring holes again doesn't pass a
  part of the wrong size.
- **Other scales don't compete.** What fits only outside the range is neither a match nor a warning.
- **The same pairs count for more.** Significance rises by about 0.4 for 0.9 to 1.1, by up to 1.7 for a
  range that's 1% wide, and usually by 2 or more for an exact scale. A ring with many unpaired points
  gains little, since unrelated rings may be the same size, and so does a weak match on several rows.
- **Far apart points are found,** however many others lie between them. For that, the highest scale has
  to be at most 1% over the lowest. Of the observed set and the whole index, one may have up to 20 points
  and the other up to 2,000, where a hole that's listed up to three times counts once. Up to half of the
  small side may be strays, and a pattern is usually found with more. It still has to rule out luck:
  with noise of half the tolerance, six marks among 2,000 nearly always do, five often, and four seldom.

## How it works
Triangles of nearby points are indexed by shape. The observed triangles that share a longest side
vote on which reference side that is, which fixes a transform. The best voted are grown outward by
least squares, and kept if enough distinct points support them and luck doesn't explain them.
Across a wide gap, a group of points votes again on which partners are its own.

To read the code, start with [core/search.stet](core/search.stet), and look up its words for points in
[core/coincidence.stet](core/coincidence.stet).

## Limits
The limits are grouped by what you'd notice.

### A pattern that's there isn't found
- **A pattern's points have to be among each other's nearest neighbors.** If one set has more than
  two or three extra points for each shared one in the same area, raise that set's `neighbors`, or
  give a narrow range of `scales`. Eight holes among 160 specks were missed in 19 of 30 searches, and
  that answer looks just like "not there".
- **Adding a reference can lose a far apart pattern,** with no sign, if it takes the index over 2,000 points.
- **The check for luck drops real copies of a very small pattern in a large picture,** since each
  copy is judged alone. Four holes on a circle, as a rectangle's are, count for least. With a
  rectangle of 30 by 18, noise of 0.02 and a tolerance of 0.1, it finds all of 25 copies but only
  about 120 of 400. A fifth hole, an exact scale or a `min_significance` of 1, finds all 400.
- **A few points on rows can pass for luck.** Pairs along a row or a ring count for less than others,
  since they only have to be right in one direction. So a view of only five or six marks on rows, with as
  many strays on the same rows, is often refused. Four holes in a row usually need a known scale.
- **An exact fit of rounded coordinates can count for less with a range.** Whole numbers and the like often
  fit exactly by luck once the scale is right, so a fit that rounding explains gets no credit for being
  exact. With no range, or if the highest scale is over 100 times the lowest, that only goes for rows.
- **A pattern made only of close points can be missed in a very large index.** Close means far closer
  than the rest of the view's points, or under about 12 tolerances apart. They get less of the search, so
  that clutter can't slow it much. With noise of half the tolerance, holes 5 tolerances apart are nearly
  always found among 2,000 indexed points, and two times in three among 20,000.
- **Large searches take shortcuts,** around a placement of over 32 pairs or after 4,000 placements.
  A lesser match can then be hidden by a fuller placement of the same reference on half of its points,
  even one that isn't returned, as on a lattice. After 4,000 placements, warnings can be missed too.
- **A scale over about 1e154 can't be fitted,** and points under about 1e-160 apart count as copies.
  So a reference that small is accepted and never found.

### A match or a pair is wrong
- **Significance is an estimate.** At the default of 3, about one search of unrelated points in 1,000
  matches, but some layouts fool it more often. [Rates of luck](#rates-of-luck) has the figures.
- **Shared structure is a real match.** Two different parts with holes on the same pitch
  match in part. Coordinates that are all whole numbers are a mild case of that. Up to four rows are
  allowed for, whether they cross, meet or run side by side, but other shared shapes aren't.
  Ask for most of the part with `min_coverage`. Among 300 parts of 12 holes on one pitch, a part matches
  about a dozen wrong ones even at an exact scale, and a `min_coverage` of 0.75 leaves just its own.
- **A distant speck can be paired,** if the fit can bend to reach it within the tolerance. Very
  rarely, it takes the place of a real pair. It can also stand in for a missing hole, and count toward
  `coverage`.
- **Parts that touch on one pitch can be miscounted.** Three grids of 3 by 3 that lie side by side can
  give four matches, even at an exact scale with a `min_coverage` of 1.

### Holes are listed more than once
- **A reference may list a point up to three times,** far closer together than the tolerance. Copies
  count as one hole, so a part is found as it is without them. Merge any more than that: six of every
  point hide a part of four holes about one time in six. Copies in an index's other references still
  count, which costs up to 0.5 of significance. `add` may index more triangles for a reference with copies.
  An observed set may have any number.
- **Different holes that coincide count as repeats of one hole,** since nothing tells them apart. So a
  part can have a `coverage` of 1 when only one of two such holes is seen.
- **With noise near the tolerance, repeats can cost a part a hole.** That's a few parts in 1,000, if a
  hole's measurements are half a tolerance apart.

### A part is nearly the right size
These apply only with `scales`.

- **About one oversize part in 60 is missed** at a known scale, though half of its holes fit. Others
  match on fewer holes than fit. Repeats can change which are missed, of those that barely have half.
- **About one in 100 parts of 20 holes that are 0.5% oversize matches** on four or five holes, though
  that's under half. A `min_coverage` leaves it out. A few in 100 larger parts that are 2% oversize match
  on a few holes too.
- **The order of a hole's measurements can matter** for a part that has about half of its holes within the
  tolerance, since the first listing decides. A part that fits with no strain on the range is found by
  whichever measurements fit.
- **A refused part can hide a match that's mostly made of its own pairs,** if it has over 32, and over twice
  as many as the match. After 100 refused parts, it's enough that both sets' points are theirs.

### A search is slow
[Times](#times) has figures for ordinary searches.

- **A large view of a far larger reference is slow.** The pattern could be there again among other
  points, so the search goes on after its first place is found. That can take as long as a view that
  matches nothing. If you only need the transform, a few dozen of the view's points will do.
- **Large regular grids are slow,** since they fit in so many ways. A view of 10 by 10 in a grid of 30 by
  30 takes minutes, even with a fifth of the grid's holes left out.
- **A loose tolerance is slow.**
- **A `min_pairs` that a large match falls short of can take minutes.** A `min_coverage` doesn't.
- **A streak or a clump of clutter takes up to three times as long** as that many scattered specks, and
  gives the same match. That factor goes only for a view with other points around it. Among 200,000 stars,
  a view that's only a trail of 20 takes about a second, against 0.1 s for 20 scattered specks.
- **A range of scales can cost time.** Beyond the limits for far apart points, a search takes from a quarter
  of the time that it does without a range to a quarter more. But a large set that's there only at another
  scale takes as long as one that matches nothing, and a regular grid that's slightly oversize can take four
  times as long as it would without a range.
- **A huge crowd of reference points that coincide takes time to count** for `coverage`. For 100,000 of
  them within a few tolerances, that's about 30 ms a match. Listing each hole up to three times costs little.

## Rates of luck
This is how many searches in 1,000 find a match between unrelated points, at the default
`min_significance`. The ranges run from an exact scale up to 0.5 to 2. An empty cell has no figure of its own.

| Unrelated points | With no range | With a range |
|-|-|-|
| 20 against 20, scattered, or in a thin row or ring | Up to 1 | Up to 1 |
| 20 against 20, in a row or a ring of any width | Up to 1 | |
| 20 against 20, in tight groups | Up to 3 | Up to 3 |
| 20 against 20, each seen ten times or listed three times | Up to 3 | |
| 40 against a catalog of 10,000 | 1 to 2 | |
| 300 against a part of 10 | About 1 | |
| 8 to 20 far apart, against 200 to 2,000 | | Up to 2 |
| 8 to 100 in each set, with any share in a row that's up to 8 tolerances wide | Up to 2 | |
| 8 to 230 in each set, with a row in both, even at whole numbers | | Up to 3 |
| 60 against 60 at whole numbers, of which 30 are in a row | About 4 | |
| 4 to 100 in each set, on up to four rows, even at whole numbers | Up to 4 | Up to 4, for sets of 5 or more |
| 24 to 60 in each set, with most on an arc or a ring among other points | Up to 4 | Up to 3 |
| 20 against 20, all on a shallow arc | 5 to 10 | Up to 4 for a range of 1%, and about 8 for a wider one |

## Times
These are rough times on one core, with a tolerance of 1% of the points' spacing.

| Search | Range of scales | To index | To search |
|-|-|-|-|
| 31 stars and 12 others, among a million that take under 1 GB | None | 4 s | 0.5 s |
| 35 stars among a million | Given | | 0.6 s |
| 1,000 stars among a million | None | | 20 s |
| 8 holes, among 20,000 parts of 10 holes | None | 0.2 s | 5 ms |
| All of 100,000 points, which are indexed with 10 markers | None | 0.3 s | 3 s |
| All of a grid of 20 by 20 | None | 1 ms | 1.3 s |
| 5 by 5 in a grid of 100 by 100, which fits in 72,000 ways | None | 30 ms | 23 s |
| 8 far apart points among 1,000 | Narrow | | 40 ms |
| 20 far apart points among 2,000 | Exact | | 0.2 s |
| The same, allowing mirror images, as the next four rows do | 1% | | 0.6 s, and 100 MB |
| The same, all on one ring, or in two fields that are 10 times their width apart | 1% | | 1 to 1.5 s |
| The same, in two fields that are 100 times their width apart, with some of the 20 in each | 1% | | 7 s |
| The same, with 5 or 15 times the tolerance | 1% | | 6 s or 70 s |
| 20 holes of a regular grid of 2,000, which fit in thousands of ways | 1% | | 3 s, or 35 s if the grid is observed |

## What's proved
The claims about `add` and `find` are in [pointmatch.stet](pointmatch.stet), and their terms are in
[core/rules.stet](core/rules.stet). Distances are as floats compute them.

The proofs cover what's returned. They don't say that a part is found, that its match is the best
placement, or that every hole that's there is paired. So they allow a part that's all there to get a low
`coverage`, and be left out by `min_coverage`. That it doesn't is only tested.

For every match and alternative that `find` returns, on any input:
- No point of either set is in two of its pairs.
- Each pair names real points. Its `error` is the distance from `transform.apply` of the reference
  point to the observed one, and that's within the tolerance.
- It has at least `min_pairs` pairs that are over twice the tolerance from each other, both as observed
  and as transformed.
- Its transform has `is_mirrored` set only if you allowed that. Without that flag, `apply` computes
  the formula for a rotation, a scaling and a shift, and the scale isn't 0 or infinite.
- Its transform is fitted to just the pairs that it lists. That this is the least squares fit is only
  tested.
- If you gave `scales`, its scale is within them, to one part in 10^12. That holds because every fit is
  checked, on every call, and dropped if it's outside. That no good fit is dropped is only tested.

At everyday sizes, rounding can't make a mirror image: `apply` makes a counterclockwise triangle clockwise
just when `is_mirrored` is set. That's proved for an area of at least 0.5, coordinates and a shift within
1,000 of 0, and a scale from 0.1 to 10. Rounding can flip a triangle that's nearly flat.

Of the list that `find` returns:
- Each match has the name that its reference was added with, and a `significance` of at least
  `min_significance`. How well that number reflects luck is only tested.
- Each match's `coverage` is at least `min_coverage`. That this number is the share of the
  reference's holes that the match pairs, and so at most 1, is only tested.
- `min_coverage` only leaves matches out. You get the list that 0 gives, without the matches whose
  `coverage` is less than you asked for, and nothing else in it changes.
- No match has more distinct pairs than an earlier one. No alternative has more than its match, or than
  an earlier alternative. That the count takes pairs that coincide as one is only tested, and so is the
  order of ties.

Of the calls themselves:
- `add` and `find` fail exactly for the bad input that's listed above. Which `Problem` they give is
  only tested.
- `add` keeps your points and name as given, leaves those of earlier references alone, and changes
  nothing when it fails.
- Both always end, though the proof doesn't say how soon. They use no clock, file or other outside input.
- In either, no index, sum or conversion can panic, apart from what's listed next. That doesn't cover
  running out of memory, or the inside of Stet's own libraries.

## What's checked at run time
These aren't proved. Each would panic, and no test has made one do so.
- There are fewer than 2^32 references, points and triangle sides.
- Arranging the k-d tree leaves only real points in it, and its recursion of at most 49 levels fits
  on the stack.
- While luck is estimated, a circle drawn around the paired points holds them all, and a reference
  has a nearest point to any place.
- Each of a reference's points but the first has a nearest earlier one.
- Two counters, which go up by 1 at a time, don't overflow.

`points` panics if you give it a number that `add` didn't return.

Adding the package also reports two loops that may not end. The claims rule those out.

## What's only tested
Tests check these on many inputs, but nothing proves them.

- Patterns are found, and symmetric ones get their warnings. Sets of up to 13 points on a lattice are
  compared, under noise, with a model that tries every transform. In each trial every match and all
  of its warnings have to be found, and nothing may be made up. On repeating strips with hidden holes,
  every match has all its warnings too, for parts of up to 48 holes. On other large sets the search can
  miss any match or alternative.
- Unrelated sets seldom match. The `luck_` scripts in test/ and slow/ make a thousand searches or more of
  each kind of layout in the table of rates, and allow up to four times the rate that a significance of 1, 2
  or 3 stands for. With points at whole numbers or along several rows, they and `survey_marks` allow 5 in
  1,000. Shallow arcs were only measured by hand, and so were the figures for each kind of several rows.
- With a range, the same model is tried at an exact scale, a narrow range and a wide one. Far apart
  patterns are found among 2,000 points, and copies at other scales hide nothing. The rates of luck for
  tight groups and arcs with a range were only measured by hand, and so were its times.
- A part with far apart groups of holes comes back whole and rightly paired, with noise, repeats and
  any range. So does a keyed ring or connector, whichever of its holes are repeated.
- Real views of a set with up to four rows are found, and so are views of just one row.
- A second place that's found on its own gets a warning, for patterns of 8 to 2,000 points with up to
  eight others for each.
- Repeats never decide between placements: a plain count of distinct pairs agrees with the order of what's
  returned, and with each alternative's share.
- Repeats in either set don't make a part of the wrong size match, and a part of the right size stays
  whole. Over 1,300 drawn parts of 10 to 500 holes are searched for with repeats and without. A part that's
  refused may only match with them if half of its holes can fit as first listed.
- Up to three copies of each reference point change neither a match, its significance nor its coverage.
- The count of holes behind `coverage` agrees with one that compares each point with every hole, for
  copies, chains and ties.
- The closer of two points is paired, repeats neither hide nor repeat a warning, and sets that share
  only a small patch match.
- A search for a few markers takes time in proportion to the picture, however they're spread.
- A streak or a clump of up to 100 specks leaves a view's match alone, and takes at most three times as
  long as scattered ones, in catalogs of 10,000 to 200,000 stars.
- `neighbors`, `patience` and `alternative_share` do what's described.
- The k-d tree finds the nearest points, and pairs are listed in order.
- `inverse`, `scale`, `angle`, `rms_error` and each warning's `symmetry` are right.

`stet test` runs the tests, and with `--scripts` it runs those in test/ too, whose shared code is in
test/helpers/. It leaves out the five scripts in slow/. Three of those count false matches in large sets,
and one refuses more oversize plates. `slow/importer.sh` checks that a project that adds the package gets
the example's output, and can be proved.
