// Judges whether a placement rests on enough distinct points.

import ./placement { Pair, Placement, Scene }
import ./point_set { PointSet }
import ./rules
import ./transform { Point, distance }

// Two sightings of one point can be this far apart.
pub fn coincidence_radius(tolerance: F64) -> F64 { 2.0 * tolerance }

// How much the distance between two sites can differ from their partners'. Each pair has its error,
// and a site may stand for another point that coincides with it.
pub fn side_slack(tolerance: F64) -> F64 { 2.0 * tolerance + coincidence_radius(tolerance) }

// Errors below this earn no more credit, since they may be only rounding.
pub fn finest_error(tolerance: F64) -> F64 { 0.01 * tolerance }

// The observed points, with one member for each group that coincides. That member is called a site.
pub fn sites_of(observed: [Point], tolerance: F64) -> PointSet {
  PointSet(observed, coincidence_radius(tolerance))
}

// Counts the pairs in order, skipping each that coincides in either set with one that's counted.
// Placements are compared by this, or a spot that's crowded in both sets would outweigh the others.
pub fn count_distinct(
  placement: Placement,
  reference: [Point],
  observed: [Point],
  tolerance: F64,
) -> Size {
  proved require every pair in placement.pairs {
    pair.reference < reference.size and pair.observed < observed.size
  }

  // The claims about order call this, so it does without a k-d tree, which has a check that can
  // panic.
  claim never panics
  claim terminates

  // If either of a pair's points coincides with another's, their observed points are within
  // `reach`.
  (radius, reach) = (coincidence_radius(tolerance), side_slack(tolerance))
  side = 2.5 * reach
  var cells = Map<(u64, u64), List<(Point, Point)>>(), counted = List<Pair>()
  for pair in placement.pairs {
    seen = observed[pair.observed]
    expected = placement.transform.apply(reference[pair.reference])
    is_repeat = corners.any(corner => {
      cells.get(cell_of(seen + corner * reach, side)) is some(others)
        and others.any(other => min(distance(seen, other.0), distance(expected, other.1)) <= radius)
    })

    if is_repeat { continue }
    cells.get_or_insert(cell_of(seen, side), []).push((seen, expected))
    counted.push(pair)
  }

  counted.size
}

const corners = [
  Point { x: -1.0, y: -1.0 },
  Point { x: -1.0, y: 1.0 },
  Point { x: 1.0, y: -1.0 },
  Point { x: 1.0, y: 1.0 },
]

// Adding 0 makes -0 the same as 0.
fn cell_of(point: Point, side: F64) -> (u64, u64) {
  (((point.x / side).floor() + 0.0).bits(), ((point.y / side).floor() + 0.0).bits())
}

pub fn distinct_pairs(scene: Scene, placement: Placement) -> Size {
  proved require scene.has_pairs(placement.pairs)

  count_distinct(placement, scene.reference.points, scene.observed.points, scene.tolerance)
}

// The first pair at each site.
pub fn one_per_site(pairs: [Pair], site_of: [Size]) -> List<Pair> {
  proved require every pair in pairs { pair.observed < site_of.size }

  claim every pair in result { pair.observed < site_of.size }
  claim result.is_empty() == pairs.is_empty()
  claim every pair in result {
    any given in pairs { identical(pair, given) }
  }

  var firsts = List<Pair>(), seen = Set<Size>()
  for pair in pairs {
    if seen.add(site_of[pair.observed]) { firsts.push(pair) }
  }

  firsts
}

// The placement as it would be with only the closest of any pairs that coincide, in either set.
pub fn without_repeats(scene: Scene, placement: Placement, site_of: [Size]) -> Placement {
  proved require scene.has_pairs(placement.pairs), site_of.size == scene.observed.points.size

  claim scene.has_pairs(result.pairs) and result.pairs.is_empty() == placement.pairs.is_empty()

  closest = one_per_site(placement.pairs.sorted_by(pair => pair.error), site_of)
  expected = closest.map(pair => placement.transform.apply(scene.reference.points[pair.reference]))
  place_of = sites_of(expected, scene.tolerance).member_of
  var distinct = List<Pair>(), seen = Set<Size>()
  for at, pair in closest {
    invariant distinct.is_empty() == (at == 0) and seen.is_empty() == (at == 0)

    if seen.add(place_of[at]) { distinct.push(pair) }
  }

  if distinct.size == placement.pairs.size { return placement }

  // There's no fit if they all coincide.
  transform = placement.transform
  scene.fit_to(distinct, transform.is_mirrored) else Placement { transform, pairs: distinct }
}

// The pairs that could stand in for these, since their reference points coincide at this scale.
pub fn stand_ins(scene: Scene, pairs: [Pair], scale: F64) -> List<Pair> {
  proved require scene.has_pairs(pairs)

  claim scene.has_pairs(result)

  radius = coincidence_radius(scene.tolerance) / scale
  var others = List<Pair>()
  for pair in pairs {
    for reference in scene.reference.within(scene.reference.points[pair.reference], radius) {
      if reference != pair.reference { others.push(Pair { ..pair, reference }) }
    }
  }

  others
}

// Whether any of the placement's points coincides with another of its set.
pub fn has_repeats(scene: Scene, placement: Placement) -> Bool {
  proved require scene.has_pairs(placement.pairs)

  Scene { reference, observed, .. } = scene
  radius = coincidence_radius(scene.tolerance)
  scale = placement.transform.scale()
  placement.pairs.any(pair => {
    observed.few_within(observed.points[pair.observed], radius, 1) is none
      or reference.few_within(reference.points[pair.reference], radius / scale, 1) is none
  })
}

// Looks for `min_pairs` pairs of which no two coincide, taking each that's clear of those before.
pub fn has_support(scene: Scene, placement: Placement, min_pairs: Size) -> Bool {
  proved require rules.is_within_tolerance(
    placement, scene.reference.points, scene.observed.points, scene.tolerance,
  )

  claim if result {
    rules.is_supported(
      placement, scene.reference.points, scene.observed.points, scene.tolerance, min_pairs,
    )
  }

  var distinct = List<Pair>()
  for pair in placement.pairs {
    invariant rules.are_distinct(
      distinct, placement, scene.reference.points, scene.observed.points, scene.tolerance,
    )

    if distinct.size >= min_pairs { break }
    if distinct.all(other => are_apart(scene, placement, pair, other)) { distinct.push(pair) }
  }

  distinct.size >= min_pairs
}

fn are_apart(scene: Scene, placement: Placement, a: Pair, b: Pair) -> Bool {
  proved require scene.has_pairs([a, b])

  radius = coincidence_radius(scene.tolerance)
  expected_a = placement.transform.apply(scene.reference.points[a.reference])
  expected_b = placement.transform.apply(scene.reference.points[b.reference])
  distance(expected_a, expected_b) > radius
    and distance(scene.observed.points[a.observed], scene.observed.points[b.observed]) > radius
}
