// What a caller can choose about a search.

import ./placement { fewest_pairs }
import ./scales { ScaleRange }

pub type PairCount = Size where it >= fewest_pairs

// A point needs two neighbors to make a triangle.
pub type NeighborCount = Size where it >= 2
pub type Patience = Size where it >= 1

pub data Options {
  // How far an observed point may be from its transformed reference point, in observed units.
  tolerance: F64,
  allow_mirror: Bool = false,
  // The fewest pairs in a match. Pairs within twice the tolerance of each other count as one.
  min_pairs: PairCount = 4,
  // At n, about one search of unrelated points in 10^n finds a match by luck. See README.md.
  min_significance: F64 = 3.0,
  // An alternative is reported if it has this share of its match's distinct pairs, from 0 to 1.
  alternative_share: F64 = 0.9,
  // How many of its nearest neighbors each observed point makes triangles with.
  neighbors: NeighborCount = 16,
  // How many transforms in a row may fail, best voted first, before a triangle side is given up.
  patience: Patience = 4,
  // The scales that a transform may have, if you know them.
  scales: ScaleRange? = none,
  // A match is left out if its coverage is less than this, from 0 to 1.
  min_coverage: F64 = 0.0,
}
