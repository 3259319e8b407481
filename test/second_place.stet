// A second place for a pattern gets a warning if it would be found on its own, whatever the
// pattern's size and however crowded that place is.

import math { tau }
import pointmatch { Options, Point, Transform }
import random
import ./helpers/points { in_square, scatter }
import ./helpers/searches { find }

data NoWarning { size: Size, crowding: Size, seed: Int }
data NeverFoundAlone { size: Size, crowding: Size }

const options = Options { tolerance: 1.0 }

fn main() {
  for (size, trials) in [(8, 100), (32, 40), (33, 40), (100, 20), (400, 5), (2000, 2)] {
    for crowding in [0, 1, 2, 4, 8] {
      var tried = 0
      for seed in 0..trials {
        if try_pattern(size, crowding, seed) { tried += 1 }
      }

      Console.print(
        "{size} points, with {crowding} more for each: {tried} of {trials} were warned of"
      )
      if tried == 0 { fail NeverFoundAlone { size, crowding } }
    }
  }
}

// The second place has `crowding` other points for each of the pattern's. Returns false if it isn't
// found even on its own.
fn try_pattern(size: Size, crowding: Size, seed: Int) -> Bool {
  var rng = random.new(seed)
  side = 200.0 * F64(size).sqrt()
  pattern = scatter(edit rng, size, side)
  away = Transform(0.5 + rng.float(), tau * rng.float(), Point { x: 5.0 * side, y: 0.0 })
  second = (pattern + scatter(edit rng, crowding * size, side)).map(point => away.apply(point))
  observed = pattern.map(point => point + in_square(edit rng, 0.7))
  if not find(second, observed, options).any(found => found.placement.pairs.size == size) {
    return false
  }

  is_warned = find(pattern + second, observed, options).any(found => {
    found.alternatives.any(other => other.placement.pairs.size == size)
  })

  if not is_warned { fail NoWarning { size, crowding, seed } }
  true
}
