// Which points are paired, when there's more than one within the tolerance.

import pointmatch { Options }
import ./samples { at, find, ids, only }

const usual = Options { tolerance: 0.5 }

test "a speck beside a hole isn't paired in the hole's place" {
  holes = [at(0.0, 0.0), at(40.0, 0.0), at(55.0, 20.0), at(30.0, 45.0), at(5.0, 30.0)]
  speck = holes[each(0..5)] + at(0.4, 0.0)
  placement = only(find(holes, [speck] + holes.list(), usual)).placement
  expect ids(placement.pairs) == [(0, 1), (1, 2), (2, 3), (3, 4), (4, 5)]
  expect placement.max_error() < 1e-9
}
