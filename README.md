# pointmatch
A Stet package that finds a small arrangement of points within a larger one, despite rotation,
scaling, missing points and clutter. Use it to recognize star fields, survey markers or drilled holes.

Add it to your project with `stet add DIR geometry/pointmatch`, where DIR is this folder.

```stet
import geometry/pointmatch { Index, Options, Point }

fn points(coordinates: [(F64, F64)]) -> List<Point> { coordinates.map(((x, y)) => Point { x, y }) }

fn main() {
  var index = Index()
  _ = index.add("bracket", points([(0, 0), (40, 0), (55, 20), (30, 45), (5, 30)]))

  // Four of its five holes, doubled in size and turned, and a speck of dirt.
  observed = points([(100.1, 80), (60, 109.9), (45, 40), (10, 60), (40, 10.1)])
  for found in index.find(observed, Options { tolerance: 0.5 }) {
    Console.print("{found.name} at scale {found.placement.transform.scale().to_fixed(1)}")
    if found.is_ambiguous() { Console.print("warning: it fits in other ways too") }
    for pair in found.placement.pairs {
      Console.print("hole {pair.reference} is point {pair.observed}")
    }
  }
}
```

That prints `bracket at scale 2.0` and four pairs. [demo/main.stet](demo/main.stet) is a longer
example, which `stet build demo/main.stet -o tmp/demo` builds.

## What you get
`find` returns a `Match` for each appearance of each reference, with the most pairs first. Either set
may be the larger. If nothing matches, the list is empty.

| A match's | Is |
|-|-|
| `reference`, `name` | The number that `add` returned, and the name that you gave |
| `placement.transform` | The least squares fit of the pairs, from reference to observed. It has `apply(point)`, `inverse()`, `scale()`, `angle()`, `shift` and `is_mirrored` |
| `placement.pairs` | For each pair, its positions in the `reference` and `observed` lists, and its leftover `error` |
| `placement.rms_error()`, `placement.max_error()` | Summaries of those errors |
| `alternatives` | Warnings: other placements on mostly the same observed points that fit about as well. Each has a `symmetry`, which is `mirrored`, `scaled`, `rotated` or `shifted` |
| `significance` | An estimate. At n, about one search of unrelated points in 10^n would do as well |

| Option | Default | Meaning |
|-|-|-|
| `tolerance` | | How far a point may be off, in observed units. Three standard deviations of the noise is about right |
| `allow_mirror` | false | Whether mirror images match. You need it if only one set's y axis points down |
| `min_pairs` | 4 | The fewest pairs, from 3 up. Pairs within twice the tolerance of each other count as one |
| `min_significance` | 3 | Refuses matches that could be luck. `-F64.infinity()` turns that off |
| `alternative_share` | 0.9 | How many pairs an alternative needs, as a share of its match's |
| `neighbors` | 16 | How many neighbors each observed point makes triangles with. `Index(neighbors: 12)` sets the same for references |
| `patience` | 4 | How many of a triangle side's best voted transforms may fail in a row |

`add` and `find` fail with a `Problem` for a coordinate that isn't a number within 1e60 of 0, a
reference with fewer than three different points, or a bad `tolerance`, `min_significance` or
`alternative_share`.

## How it works, and where it doesn't
Triangles of nearby points are indexed by shape. The observed triangles that share a longest side
vote on which reference side that is, which fixes a transform. The best voted are grown outward by
least squares, and kept if enough distinct points support them and luck doesn't explain them.

- **A pattern's points have to be among each other's nearest neighbors.** If one set has more than
  two or three extra points for each shared one in the same area, raise that set's `neighbors`.
- **Merge repeated measurements in a reference.** Exact copies and a few near ones do no harm, but
  eight near copies of every point hide the pattern. An observed set may have any number.
- **Shared structure is a real match.** Two different parts with holes on the same pitch, or along
  two parallel rails, match in part. Raise `min_pairs`, or check the scale if you know it.
- **The check for luck drops real copies of a very small pattern in a large picture,** since each
  copy is judged alone. Four holes on a circle, as a rectangle's are, count for least. With a
  rectangle of 30 by 18, noise of 0.02 and a tolerance of 0.1, it finds all of 25 copies but only
  about 120 of 400. A fifth hole, or a `min_significance` of 1, finds all 400.
- **Significance is an estimate.** At the default of 3, up to three searches of unrelated points in
  1,000 match, and not just one. At 4, every layout that was tried gave under one in 1,000.

  | Unrelated points | Searches in 1,000 that match |
  |-|-|
  | 20 against 20, in clusters, a row or a ring | Under 1 |
  | 20 against 20, scattered | 1 |
  | 40 against a catalog of 10,000 | 1 to 2 |
  | 300 against a part of 10 | 3 |
- **Large regular grids are slow,** since they fit in so many ways. So is a loose tolerance.

| Reference | Observed | To index | To search |
|-|-|-|-|
| A million stars (under 1 GB) | 31 of them, and 12 others | 4 s | 0.3 s |
| 20,000 parts of 10 holes | 8 holes | 0.2 s | 5 ms |
| 100,000 points, and 10 markers | All of them | 0.3 s | 3 s |
| A grid of 20 by 20 | All of it | 1 ms | 1.3 s |
| A grid of 100 by 100 | 5 by 5, which fits in 72,000 ways | 30 ms | 17 s |

Those are rough times on one core, with a tolerance of 1% of the points' spacing.

## What's proved
For every match and alternative that `find` returns, on any input ([core/rules.stet](core/rules.stet)):
- No point of either set is in two of its pairs.
- Each pair names real points. Its `error` is the distance from `transform.apply` of the reference
  point to the observed one, as floats compute it, and that's within the tolerance.
- Its transform has `is_mirrored` set only if you allowed that.
- It has at least `min_pairs` pairs that are over twice the tolerance from each other, both as observed
  and as transformed.

`add` is proved to keep your points as given, to leave earlier references' points alone, and to change
nothing when it fails.

## What's only tested
The proofs don't say that anything is found. These are tested:
- Patterns are found and ranked, and symmetric ones get their warnings. Small sets are compared with a
  model that tries every transform. On larger ones the search can miss a match or an alternative.
- Unrelated sets don't match.
- `apply` mirrors, rotates, scales and shifts as described, and the transform is the least squares fit.
- A search ends, and doesn't panic. Indexes and sums that aren't proved safe are checked at run time.
