import random
import ./transform { Point }
import /test/helpers/points { at, jitter, ring, scatter }
import /tests/fixtures { in_order }

// The significance of `shared`, seen `error` away, if the reference also has `others`.
fn significance_of(shared: [Point], others: [Point], error: F64, choices: Size) -> F64 {
  reference = PointSet(shared + others)
  observed = PointSet(shared.map(point => point + at(error, 0.0)))
  scene = Scene { reference, observed, tolerance: 1.0 }
  significance(scene, observed, in_order(scene, shared.size), choices, -F64.infinity())
}

test "whatever makes luck likelier lowers significance" {
  var rng = random.new(1)
  hexagon = ring(6, 50.0).map(point => at(point.x + 50.0, 0.8 * point.y + 50.0))
  usual = significance_of(hexagon, [], 0.5, 100)
  expect significance_of(hexagon, [], 0.5, 1000).is_near(usual - 1.0, 1e-9)
  expect significance_of(ring(6, 50.0), [], 0.5, 100) < usual - 2.0
  expect significance_of(hexagon[..5], [], 0.5, 100) < usual - 2.0
  expect significance_of(hexagon, [], 1.0, 100) < usual - 2.0
  expect significance_of(hexagon, scatter(edit rng, 94, 100.0), 0.5, 100) < usual - 2.0
  expect significance_of(List.filled_by(6, i => at(20.0 * F64(i), 0.0)), [], 0.5, 100) < usual - 2.0
}

test "errors that may be only rounding earn no more credit" {
  kite = [at(0.0, 0.0), at(40.0, 0.0), at(55.0, 20.0), at(10.0, 14.0)]
  expect significance_of(kite, [], 0.0, 100).is_near(significance_of(kite, [], 0.01, 100), 1e-2)
  expect significance_of(kite, [], 0.02, 100) < significance_of(kite, [], 0.01, 100) - 1.0
}

test "a floor never changes an answer that reaches it" (seed: u16) {
  var rng = random.new(seed)
  shared = scatter(edit rng, rng.between(3, 6), 500.0)
  reference = PointSet(shared + scatter(edit rng, rng.below(100), 500.0))
  seen = shared + scatter(edit rng, rng.below(200), 500.0)
  observed = PointSet(jitter(edit rng, seen.repeat(rng.between(1, 3)), 0.5))
  scene = Scene { reference, observed, tolerance: 1.0 }
  (sites, placement) = (PointSet(observed.points, 2.0), in_order(scene, shared.size))

  exact = significance(scene, sites, placement, 200, -F64.infinity())
  expect significance(scene, sites, placement, 200, exact) == exact
  expect significance(scene, sites, placement, 200, exact + 0.01) < exact + 0.01
}
