import ./point_set { PointSet }
import /test/helpers/points { at }
import /tests/fixtures { in_order }

// Whether points at these places along a line give the support, with a tolerance of 1.
fn is_enough(reference_xs: [F64], observed_xs: [F64], min_pairs: Size) -> Bool {
  reference = PointSet(reference_xs.map(x => at(x, 0.0)))
  observed = PointSet(observed_xs.map(x => at(x, 0.0)))
  scene = Scene { reference, observed, tolerance: 1.0 }
  has_support(scene, in_order(scene, observed_xs.size), min_pairs)
}

test "pairs that coincide in either set count once" {
  apart = [0.0, 2.1, 9.0]
  touching = [0.0, 2.0, 9.0]
  expect is_enough(apart, apart, 3) and not is_enough(apart, apart, 4)
  expect not is_enough(apart, touching, 3) and not is_enough(touching, apart, 3)
  expect is_enough(touching, touching, 2)
}
