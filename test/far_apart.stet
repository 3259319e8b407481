// Searches for patterns whose points are far apart, in sets as large as that's promised for.

import math { tau }
import pointmatch { Index, Match, Options, ScaleRange, Transform }
import random
import ./helpers/points { in_square, scatter }

data NotFound { trial: Trial, seed: Int }

// The small side has the pattern's `shared` points and `strays`, and the large side has 2,000.
data Trial { shared: Size, strays: Size, copies: Size, is_reference_small: Bool }

const side = 4472.0

fn main() {
  for (shared, strays, copies) in [(6, 6, 1), (10, 10, 1), (10, 10, 3), (7, 13, 1)] {
    for is_reference_small in [false, true] {
      trial = Trial { shared, strays, copies, is_reference_small }
      start = Clock.monotonic()
      for seed in 0..6 {
        if not trial.is_found(seed) { fail NotFound { trial, seed } }
      }

      Console.print("{trial}: {(Clock.monotonic() - start).ms() / 6} ms each")
    }
  }
}

// The range is as wide as it may be, and the tolerance is 1% of the spacing.
fn Trial.is_found(self, seed: Int) -> Bool {
  var rng = random.new(seed)
  large = scatter(edit rng, 2000, side)
  small = large[..@shared] + scatter(edit rng, @strays, side)
  (holes, seen) = if @is_reference_small { (small[..], large[..]) } else { (large[..], small[..]) }
  var index = Index()
  _ = index.add(
    "marks",
    holes.flat_map(hole => List.filled_by(@copies, _ => hole + in_square(edit rng, 0.01))),
  )

  camera = Transform(2.0 + 0.02 * rng.float(), tau * rng.float(), large[99], seed % 2 == 1)
  scales = ScaleRange { lowest: 2.0, highest: 2.02 }
  observed = seen.map(point => camera.apply(point) + in_square(edit rng, 2.0))
  matches = index.find(observed, Options { tolerance: 2.0, allow_mirror: true, scales })
  matches is [found] and @has_pattern(found) and not found.is_ambiguous()
}

fn Trial.has_pattern(self, found: Match) -> Bool {
  found.placement.pairs.count(pair => pair.reference / @copies == pair.observed) == @shared
}
