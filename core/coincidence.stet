// When points count as one, and the words that the package uses for that.
//
// Two points of a set *coincide* if they're within twice the tolerance of each other as observed.
// So whether a reference's points do depends on a placement's scale.
//
// - A *site* is a group of observed points that coincide, and each of them is a *sighting* of it.
//   Sites are worked out once for a search, and each goes by the id of its first sighting.
// - A *hole* is a group of reference points that coincide, be it a hole, a star or a mark. Each of
//   them but the first is a *copy*. holes.stet counts holes exactly, for a match's coverage.
// - A *place* is a hole as the search sees it. Every guess has its own scale, so the search merges
//   only the points that it needs, and luck/places.stet estimates the rest.
// - A *repeat* is any listing after the first, in either set: a copy, or another sighting.
// - A *member* is a point that a PointSet's searches can find. In the set of sites that's each
//   first sighting, and in the sets as they were given it's every point but an exact repeat.
// - Pairs are *distinct* if they coincide in neither set. thinning.stet picks those out.

import ./placement { Pair, Placement, Scene }
import ./point_set { PointSet }
import ./transform { Point }

// Up to this many copies of every point are allowed for in full.
pub const max_copies = 3

// Two sightings of one point can be this far apart.
pub fn coincidence_radius(tolerance: F64) -> F64 { 2.0 * tolerance }

// How much the distance between two sites can differ from their partners'. Each pair has its error,
// and a site may stand for another point that coincides with it.
pub fn side_slack(tolerance: F64) -> F64 { 2.0 * tolerance + coincidence_radius(tolerance) }

// Errors below this earn no more credit, since they may be only rounding.
pub fn finest_error(tolerance: F64) -> F64 { 0.01 * tolerance }

// The observed points, with one member for each site.
pub fn sites_of(observed: [Point], tolerance: F64) -> PointSet {
  PointSet(observed, coincidence_radius(tolerance))
}

// The pairs that could stand in for these, since their reference points coincide at this scale.
pub fn stand_ins(scene: Scene, pairs: [Pair], scale: F64) -> List<Pair> {
  proved require scene.has_pairs(pairs)

  claim scene.has_pairs(result)

  radius = coincidence_radius(scene.tolerance) / scale
  var others = List<Pair>()
  for pair in pairs {
    for reference in scene.reference.within(scene.reference.points[pair.reference], radius) {
      if reference != pair.reference { others.push(Pair { ..pair, reference }) }
    }
  }

  others
}

// Whether any of the placement's points coincides with another of its set.
pub fn has_repeats(scene: Scene, placement: Placement) -> Bool {
  proved require scene.has_pairs(placement.pairs)

  Scene { reference, observed, .. } = scene
  radius = coincidence_radius(scene.tolerance)
  scale = placement.transform.scale()
  placement.pairs.any(pair => {
    observed.few_within(observed.points[pair.observed], radius, 1) is none
      or reference.few_within(reference.points[pair.reference], radius / scale, 1) is none
  })
}
