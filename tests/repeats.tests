// Points that coincide, as repeated measurements do, count as one.

import pointmatch { Options }
import random
import ./samples { at, find, jitter, only }

const usual = Options { tolerance: 0.5 }

test "a part is found when each hole was seen a hundred times" {
  var rng = random.new(1)
  holes = [at(0.0, 0.0), at(40.0, 0.0), at(55.0, 20.0), at(30.0, 45.0), at(5.0, 30.0)]
  sightings = jitter(edit rng, jitter(edit rng, holes, 0.2).repeat(100), 0.01)
  expect only(find(holes, sightings, usual)).placement.pairs.size == 5
}
