// Judges whether a placement rests on enough points to be believed.

import ./placement { Pair, Placement, Scene }
import ./point_set { PointSet }
import ./rules
import ./transform { Circle, Point, centroid, distance }

// How many reference points are used to judge how crowded a place is.
const density_sample = 8

// Errors below this share of the tolerance earn no more credit, since they may be only rounding.
const finest_error = 0.01

// Two sightings of one point can be this far apart.
pub fn coincidence_radius(tolerance: F64) -> F64 { 2.0 * tolerance }

// Looks for `min_pairs` pairs of which no two coincide, taking each that's clear of those before.
pub fn has_support(scene: Scene, placement: Placement, min_pairs: Size) -> Bool {
  proved require rules.is_within_tolerance(
    placement, scene.reference.points, scene.observed.points, scene.tolerance,
  )

  claim if result {
    rules.is_supported(
      placement, scene.reference.points, scene.observed.points, scene.tolerance, min_pairs,
    )
  }

  var distinct = List<Pair>()
  for pair in placement.pairs {
    invariant rules.are_distinct(
      distinct, placement, scene.reference.points, scene.observed.points, scene.tolerance,
    )

    if distinct.size >= min_pairs { break }
    if distinct.all(other => are_apart(scene, placement, pair, other)) { distinct.push(pair) }
  }

  distinct.size >= min_pairs
}

fn are_apart(scene: Scene, placement: Placement, a: Pair, b: Pair) -> Bool {
  radius = coincidence_radius(scene.tolerance)
  expected_a = placement.transform.apply(scene.reference.points[a.reference])
  expected_b = placement.transform.apply(scene.reference.points[b.reference])
  distance(expected_a, expected_b) > radius
    and distance(scene.observed.points[a.observed], scene.observed.points[b.observed]) > radius
}

// Estimates how many placements this good a search of unrelated points would find, and returns
// minus its logarithm to base 10. `choices` is how many reference points the search could start
// from.
pub fn significance(scene: Scene, placement: Placement, choices: Size) -> F64 {
  require not placement.pairs.is_empty()

  paired = placement.pairs.map(pair => scene.observed.points[pair.observed])
  area = Circle.around(paired)
  radius = area.radius + scene.tolerance
  inverse = placement.transform.inverse()
  observed = scene.observed.within(area.center, radius)
  references = scene.reference.within(inverse.apply(area.center), radius * inverse.scale())

  error = max(placement.max_error(), finest_error * scene.tolerance) * inverse.scale()
  is_row = thickness(paired) <= scene.tolerance
  lucky_pairs = observed.sum(id => {
    chance_of_partner(scene.reference, inverse.apply(scene.observed.points[id]), error, is_row)
  })

  // Two pairs go to fix the transform: any first one, and a second in the same area. Fitting then
  // spreads the errors over all the pairs, which multiplies the odds by about their count squared.
  count = PointSet(paired, coincidence_radius(scene.tolerance)).member_count()
  first_pairs = F64(choices) * F64(scene.observed.member_count())
  second_pairs = F64(observed.size) * F64(references.size)
  trials = first_pairs * second_pairs / 2.0 * F64(count).powi(2)
  -(trials.ln() + ln_poisson_tail(lucky_pairs, count - 2)) / F64(10).ln()
}

// The chance that a point near `place` has a member within `error` by luck. That's far likelier
// along a row, where it only has to be right in one direction.
fn chance_of_partner(set: PointSet, place: Point, error: F64, is_row: Bool) -> F64 {
  nearest = set.nearest(place, density_sample)
  farthest = nearest.last() else panic("a set that has pairs has members")
  share = error * error / farthest.distance_squared
  min(1.0, F64(nearest.size) * if is_row { share.sqrt() } else { share })
}

// The root mean square of the points' distances from the line that fits them best.
fn thickness(points: [Point]) -> F64 {
  center = centroid(points)
  var spread = 0.0, squares = Point.zero()
  for point in points {
    offset = point - center
    spread += offset.length_squared()
    squares += offset.rotate(offset)
  }

  ((spread - squares.length()).abs() / F64(2 * points.size)).sqrt()
}

// The logarithm of a close upper bound on the chance of `count` or more events, if `mean` are due.
fn ln_poisson_tail(mean: F64, count: Int) -> F64 {
  n = F64(count)
  if n <= mean { return 0.0 }
  min(0.0, n * mean.ln() - mean - (n + 1.0).ln_gamma() - (1.0 - mean / (n + 1.0)).ln())
}
