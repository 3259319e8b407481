// Unrelated points shouldn't match, and small patterns that are really there should.

import math { tau }
import pointmatch { Options, Point }
import random { Rng }
import ./samples { at, direction, find, grid, jitter, only, scatter }

type Spread = even | clustered | row | ring

fn unrelated(edit rng: Rng, spread: Spread) -> List<Point> {
  match spread {
    :even => scatter(edit rng, 20, 400.0)
    :clustered => scatter(edit rng, 2, 400.0)
      .flat_map(corner => { scatter(edit rng, 10, 40.0).map(point => corner + point) })
    :row => List.filled_by(20, _ => at(2000.0 * rng.float(), 0.0))
    :ring => List.filled_by(20, _ => direction(tau * rng.float()) * 300.0)
  }
}

test "unrelated sets don't match, though four of their points often fit" {
  spread = each(Spread.all)
  var rng = random.new(1), lucky = 0
  for _ in 0..10 {
    (reference, observed) = (unrelated(edit rng, spread), unrelated(edit rng, spread))
    matches = find(reference, observed, Options { tolerance: 1.0 })
    expect matches.is_empty()

    credulous = Options { tolerance: 1.0, min_significance: -F64.infinity() }
    if not find(reference, observed, credulous).is_empty() { lucky += 1 }
  }

  // Otherwise this test would pass with no check for luck at all.
  expect lucky >= 3
}

test "a few roughly measured holes are enough in a small index" {
  var rng = random.new(each(0..10))
  holes = each(grid(2, 2), grid(5, 1))
  found = only(find(holes, jitter(edit rng, holes, 0.1), Options { tolerance: 0.5 }))
  expect found.placement.pairs.size == holes.size
}
