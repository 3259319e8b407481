// Points that coincide, as repeated measurements do, count as one.

import pointmatch { Options }
import random
import ./samples { at, find, jitter, only, part, ring }

const usual = Options { tolerance: 0.5 }

test "a part is found when each hole was seen a hundred times" {
  var rng = random.new(1)
  holes = [at(0.0, 0.0), at(40.0, 0.0), at(55.0, 20.0), at(30.0, 45.0), at(5.0, 30.0)]
  sightings = jitter(edit rng, jitter(edit rng, holes, 0.2).repeat(100), 0.01)
  expect only(find(holes, sightings, usual)).placement.pairs.size == 5
}

test "seeing points again in the same places changes neither a match nor its odds" (seed: u16) {
  var rng = random.new(seed)
  once = part(edit rng, 12)
  holes = jitter(edit rng, once[..rng.between(6, 12)], 0.2)
  often = once.flat_map(point => jitter(edit rng, List.filled(rng.between(1, 30), point), 1e-6))

  (plain, repeated) = (find(holes, once, usual)[0], find(holes, often, usual)[0])
  expect repeated.placement.pairs.size == plain.placement.pairs.size
  expect repeated.significance.is_near(plain.significance, 0.01)
}

test "a square warns of its other turns, though its center was measured five times" {
  var rng = random.new(1)
  holes = ring(4, 50.0) + jitter(edit rng, List.filled(5, at(0.0, 0.0)), 0.05)
  expect only(find(holes, holes, usual)).alternatives.size == 3
}
