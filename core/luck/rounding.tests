import random
import /test/helpers/drawn { draw, turned }
import /test/helpers/points { scatter }

fn drawn(unit: F64) -> PointSet { PointSet(turned(draw(1, 50)).map(point => point * unit)) }

test "a grid is found though it's turned, and in either set's units" {
  expect rounding_step(drawn(1.0), 0.1, 1.0) == 1.0
  expect rounding_step(drawn(0.01), 0.1, 1.0) == 0.01
  expect rounding_step(drawn(1.2345678), 0.1, 1.2345678) == 1.2345678
}

test "neither a coarse grid nor points on none are taken for rounded ones" {
  var rng = random.new(1)
  expect rounding_step(drawn(1.0), 1e-9, 1.0) is none
  expect rounding_step(PointSet(scatter(edit rng, 50, each(1e-9, 10.0))), 0.1, 1.0) is none
}
