// The rules that every returned placement obeys, in the terms that the claims use.

import ./placement { Pair, Placement }
import ./transform { Point }

pub spec fn is_one_to_one(pairs: [Pair]) -> Bool {
  pairs.all_distinct(pair => pair.reference) and pairs.all_distinct(pair => pair.observed)
}

// Each pair names two real points, and its error is their true distance and within tolerance.
pub spec fn is_within_tolerance(
  placement: Placement,
  reference: [Point],
  observed: [Point],
  tolerance: F64,
) -> Bool {
  every pair in placement.pairs {
    pair.reference < reference.size
      and pair.observed < observed.size
      and pair.error
        == gap(placement.transform.apply(reference[pair.reference]), observed[pair.observed])
      and pair.error <= tolerance
  }
}

spec fn gap(a: Point, b: Point) -> F64 {
  ((a.x - b.x) * (a.x - b.x) + (a.y - b.y) * (a.y - b.y)).sqrt()
}
