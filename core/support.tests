import random
import ./transform { Transform }
import /tests/samples { at, ring, scatter }

// Pairs the first `count` points of each set in order, without moving them.
fn in_order(scene: Scene, count: Size) -> Placement {
  pairs = List.filled_by(count, id => {
    error = distance(scene.reference.points[id], scene.observed.points[id])
    Pair { reference: id, observed: id, error }
  })

  Placement { transform: Transform(1.0, 0.0, at(0.0, 0.0)), pairs }
}

// Whether points at these places along a line give the support, with a tolerance of 1.
fn is_enough(reference_xs: [F64], observed_xs: [F64], min_pairs: Size) -> Bool {
  reference = PointSet(reference_xs.map(x => at(x, 0.0)))
  observed = PointSet(observed_xs.map(x => at(x, 0.0)))
  scene = Scene { reference, observed, tolerance: 1.0 }
  has_support(scene, in_order(scene, observed_xs.size), min_pairs)
}

test "pairs that coincide in either set count once" {
  apart = [0.0, 2.1, 9.0]
  touching = [0.0, 2.0, 9.0]
  expect is_enough(apart, apart, 3) and not is_enough(apart, apart, 4)
  expect not is_enough(apart, touching, 3) and not is_enough(touching, apart, 3)
  expect is_enough(touching, touching, 2)
}

// The significance of `shared`, seen `error` away, if the reference also has `others`.
fn significance_of(shared: [Point], others: [Point], error: F64, choices: Size) -> F64 {
  reference = PointSet(shared + others)
  observed = PointSet(shared.map(point => point + at(error, 0.0)))
  scene = Scene { reference, observed, tolerance: 1.0 }
  significance(scene, in_order(scene, shared.size), choices)
}

test "whatever makes luck likelier lowers significance" {
  var rng = random.new(1)
  hexagon = ring(6, 50.0).map(point => point + at(50.0, 50.0))
  usual = significance_of(hexagon, [], 0.5, 100)
  expect significance_of(hexagon, [], 0.5, 1000).is_near(usual - 1.0, 1e-9)
  expect significance_of(hexagon[..5], [], 0.5, 100) < usual - 2.0
  expect significance_of(hexagon, [], 1.0, 100) < usual - 2.0
  expect significance_of(hexagon, scatter(edit rng, 94, 100.0), 0.5, 100) < usual - 2.0
  expect significance_of(List.filled_by(6, i => at(20.0 * F64(i), 0.0)), [], 0.5, 100) < usual - 2.0
}

expect thickness([at(0.0, 1.0), at(0.0, -1.0), at(8.0, 1.0), at(8.0, -1.0)]) == 1.0

test "the tail's bound is just above the sum of its terms" {
  mean = each(0.001, 0.5, 3.0)
  count = each(1, 5, 20)
  var term = (-mean).exp(), tail = 0.0
  for n in 1..100 {
    term *= mean / F64(n)
    if n >= count { tail += term }
  }

  expect -1e-9 <= ln_poisson_tail(mean, count) - tail.ln() <= 0.1
}
