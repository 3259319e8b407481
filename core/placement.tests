import /test/helpers/points { at }
import /test/helpers/searches { ids }

const unmoved = Transform { x_axis: at(1.0, 0.0), shift: at(0.0, 0.0), is_mirrored: false }

test "the closer of two rivals gets a point, and the other takes the next that's in reach" {
  reference = PointSet([at(0.0, 0.0), at(1.2, 0.0)])
  observed = PointSet([at(0.5, 0.0), at(0.1, 0.0), at(-0.2, 0.0), at(9.0, 9.0)])
  scene = Scene { reference, observed, tolerance: 1.0 }
  expect ids(scene.pair_up([0, 1, 2, 3], unmoved, _ => 1.0)) == [(1, 0), (0, 1)]
}

test "reach is in the observed set's units" {
  reference = PointSet([at(1.0, 0.0), at(2.0, 0.0)])
  observed = PointSet([at(100.9, 0.0), at(201.1, 0.0)])
  scene = Scene { reference, observed, tolerance: 1.0 }
  expect ids(scene.pair_up([0, 1], Transform(100.0, 0.0, at(0.0, 0.0)), _ => 1.0)) == [(0, 0)]
}

test "settling drops a wrong pair, and keeps the right ones that it pulled on" {
  corners = [at(0.0, 0.0), at(10.0, 0.0), at(10.0, 10.0), at(0.0, 10.0)]
  reference = PointSet(corners + [at(5.0, 5.0)])
  observed = PointSet(corners + [at(8.0, 5.0)])
  scene = Scene { reference, observed, tolerance: 0.1 }
  pairs = List.filled_by(5, id => Pair { reference: id, observed: id, error: 0.0 })

  settled = scene.settle(pairs, false) else panic("nothing was left")
  expect settled == Placement { transform: unmoved, pairs: pairs[..4] }
  expect scene.settle(pairs[2..], false) is none
}

test "leftover errors are summed up" {
  pairs = [1.0, 7.0].map(error => Pair { reference: 0, observed: 0, error })
  placement = Placement { transform: unmoved, pairs }
  expect placement.max_error() == 7.0 and placement.rms_error() == 5.0
}
