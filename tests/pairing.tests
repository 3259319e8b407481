// Which points are paired, when there's more than one within the tolerance.

import pointmatch { Options, Placement }
import random
import /test/helpers/points { at, bracket, jitter, moved, part }
import /test/helpers/searches { find, ids }
import ./fixtures { only }

const usual = Options { tolerance: 0.5 }

test "a speck beside a hole isn't paired in the hole's place" {
  speck = bracket[each(0..5)] + at(0.4, 0.0)
  placement = only(find(bracket, [speck] + bracket.list(), usual)).placement
  expect ids(placement.pairs) == [(0, 1), (1, 2), (2, 3), (3, 4), (4, 5)]
  expect placement.max_error() < 1e-9
}

test "no point that's left over is closer than one that's paired" (seed: u16) {
  var rng = random.new(seed)
  holes = part(edit rng, rng.between(6, 12))
  var crowded = holes + jitter(edit rng, holes.filter(_ => rng.chance(0.4)), 0.35)
  rng.shuffle(edit crowded)
  plain = jitter(edit rng, holes, 0.05)
  (reference, observed) = if rng.chance(0.5) { (plain, crowded) } else { (crowded, plain) }

  Placement { transform, pairs } = only(find(reference, observed, usual)).placement
  expected = moved(reference, transform)
  expect pairs.size == holes.size
  for pair in pairs {
    expect observed.all(point => (point - expected[pair.reference]).length() > pair.error - 1e-9)
    expect expected.all(point => (point - observed[pair.observed]).length() > pair.error - 1e-9)
  }
}
