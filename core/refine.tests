import random
import ./point_set { PointSet }
import ./transform { Transform }
import /test/helpers/points { at, grid, jitter, scatter }
import /tests/fixtures { in_order }

const truth = Transform(3.0, 2.0, at(-50.0, 70.0))

// Refines a noisy copy of 400 points from the guess that observed point 0 and its fifth neighbor
// are reference point `start` and its fifth neighbor.
fn refined_from(start: Size) -> Placement? {
  var rng = random.new(4)
  reference = PointSet(scatter(edit rng, 400, 1000.0))
  observed = PointSet(jitter(edit rng, reference.points.map(point => truth.apply(point)), 0.8))
  seed = [
    Pair { reference: start, observed: 0, error: 0.0 },
    Pair {
      reference: reference.nearest(reference.points[start], 6)[5].id,
      observed: observed.nearest(observed.points[0], 6)[5].id,
      error: 0.0,
    },
  ]

  scene = Scene { reference, observed, tolerance: 1.0 }
  var growth = try start_growth(scene, seed, false)
  while growth.widen(scene) {
    if growth.is_hopeless(scene) { return none }
  }

  growth.best
}

test "one short, noisy base grows to pair every point" {
  placement = refined_from(0) else panic("it was abandoned")
  expect placement.pairs.size == 400
  expect placement.pairs.all(pair => pair.reference == pair.observed)
  expect distance(placement.transform.x_axis, truth.x_axis) < 2e-4
}

test "a wrong guess is abandoned" { expect refined_from(each(1..10)) is none }

test "the prospect of a shifted grid is a little over its overlap" {
  shift = each(0, 3, 10, 20)
  points = PointSet(grid(30, 30))
  scene = Scene { reference: points, observed: points, tolerance: 0.1 }
  pairs = [0, 5, 150, 155].map(id => Pair { reference: id, observed: id + shift, error: 0.0 })
  start = scene.fit_to(pairs, false) else panic("no fit")

  overlap = 30 * (30 - shift)
  expect overlap <= prospect(scene, start) <= overlap + 200
}

test "a guess is hopeless only once both sets have over eight points for each pair" {
  (reference_count, observed_count) = (each(24, 25), each(24, 25))
  (reference, observed) = (PointSet(grid(reference_count, 1)), PointSet(grid(observed_count, 1)))
  scene = Scene { reference, observed, tolerance: 0.1 }
  everywhere = Circle { center: at(0.0, 0.0), radius: 1000.0 }
  expect Growth { best: in_order(scene, 3), circle: everywhere }.is_hopeless(scene)
    == (reference_count == 25 and observed_count == 25)
}
