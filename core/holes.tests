import random
import ./transform { Point }
import /test/helpers/points { at, jitter, scatter }

fn coverage_of(points: [Point], paired: [Size], radius: F64) -> F64 {
  set = PointSet(points)
  pairs = paired.map(reference => Pair { reference, observed: 0, error: 0.0 })
  Holes(set).coverage(set, pairs, radius)
}

// Compares each point with every hole so far.
fn plain_coverage(points: [Point], paired: [Size], radius: F64) -> F64 {
  var holes = List<Point>(), found = Set<Size>()
  for id, point in points {
    hole =
      holes.find_where(other => (other - point).length_squared() <= radius * radius) else holes.size
    if hole == holes.size { holes.push(point) }
    if paired.has(id) { found.add(hole) }
  }

  F64(found.size) / F64(holes.size)
}

test "points are one hole up to exactly the radius apart" {
  points = [at(0.0, 0.0), at(2.0, 0.0), at(9.0, 0.0), at(20.0, 0.0), at(30.0, 0.0)]
  expect coverage_of(points, [0, 1], 1.999) == 0.4
  expect coverage_of(points, [0, 1], 2.0) == 0.25 and coverage_of(points, [1], 2.0) == 0.25
}

test "a long chain of points that coincide isn't one hole" {
  chain = List.filled_by(20, i => at(F64(i), 0.0))
  expect coverage_of(chain, [0, 1], 1.5) == 0.1 and coverage_of(chain, [0, 19], 1.5) == 0.2
}

type Coordinate = Int where 0 <= it <= 6
type Spot { x: Coordinate, y: Coordinate, is_paired: Bool }
type Spots = List<Spot> where it.size >= 1

test "it agrees with the plain count on a lattice, with its ties and exact copies" (spots: Spots) {
  points = spots.map(spot => at(F64(spot.x), F64(spot.y)))
  paired = List<Size>.filled_by(spots.size, id => id).filter(id => spots[id].is_paired)
  for radius in [0.0, 1.0, 1.5, 2.0, 3.0, 5.0, 9.0, 1e200] {
    expect coverage_of(points, paired, radius) == plain_coverage(points, paired, radius)
  }
}

test "it agrees with the plain count for copies of any number and spread" (seed: u16) {
  var rng = random.new(seed)
  var points = scatter(edit rng, 30, 100.0).flat_map(point => {
    jitter(edit rng, List.filled(rng.between(1, 5), point), F64(10).powi(rng.between(-3, 1)))
  })

  rng.shuffle(edit points)
  paired = List<Size>.filled_by(points.size, id => id).filter(_ => rng.chance(0.3))
  for radius in [1e-4, 1e-3, 0.01, 0.1, 1.0, 3.0, 10.0, 30.0, 100.0] {
    expect coverage_of(points, paired, radius) == plain_coverage(points, paired, radius)
  }
}
