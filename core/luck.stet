// Estimates how likely it is that unrelated points would fit as well as a placement's do.

import ./placement { Placement, Scene }
import ./point_set { PointSet }
import ./support { coincidence_radius }
import ./transform { Circle, Point, centroid, distance }

// How many reference points are used to judge how crowded a place is.
const density_sample = 8

// A sample is taken to reach at most this many times as far as its nearest few would in a row. That
// was set by searching unrelated sets of small, tight groups.
const max_thinning = 4.0

// With up to this many points for each pair, it's quick to look at them all. With more, the sites
// within these shares of the placement's radius are tried first.
const few_points_per_pair = 8
const trial_radii = [0.001, 0.004, 0.016, 0.06, 0.25]

// Errors below this share of the tolerance earn no more credit, since they may be only rounding.
const finest_error = 0.01

// An evenly filled strip is this many standard deviations wide.
const width_per_deviation = 3.5

// Along a row or a ring, a point only has to be right in one direction, so luck is far likelier.
// That fades as it widens into a strip or a band. A width that's only noise is 0.
type Layout { width: F64, is_ring: Bool = false }

// Estimates how many placements this good a search of unrelated points would find, and returns
// minus its logarithm to base 10. `choices` is how many reference points the search could start
// from. An answer that's under `floor` may really be further under it.
pub fn significance(
  scene: Scene,
  sites: PointSet,
  placement: Placement,
  choices: Size,
  floor: F64,
) -> F64 {
  require not placement.pairs.is_empty()
  proved require scene.has_pairs(placement.pairs), sites.points.size == scene.observed.points.size

  // The factor keeps the farthest pair inside, even if the tolerance is lost in rounding.
  var extent = Circle.around(scene.observed_points(placement.pairs))
  extent.radius = extent.radius * (1.0 + 1e-12) + scene.tolerance

  most = few_points_per_pair * placement.pairs.size
  observed = scene.observed.few_within(extent.center, extent.radius, most) else {
    // Each site only makes luck likelier, so a few of them are enough to refuse most wrong guesses.
    paired = placement.pairs.map(pair => pair.observed)
    for share in trial_radii {
      var ids = scene.observed.within(extent.center, share * extent.radius)
      ids.extend(paired)
      sample = Set.of(ids.map(id => sites.member_of[id])).keys()
      at_best = significance_among(sample, extent, scene, sites, placement, choices)
      if at_best < floor { return at_best }
    }

    scene.observed.within(extent.center, extent.radius)
  }

  significance_among(observed, extent, scene, sites, placement, choices)
}

// The significance if these were the only observed points in the placement's extent.
fn significance_among(
  observed: [Size],
  extent: Circle,
  scene: Scene,
  sites: PointSet,
  placement: Placement,
  choices: Size,
) -> F64 {
  require not placement.pairs.is_empty()
  proved require scene.has_pairs(placement.pairs), sites.points.size == scene.observed.points.size
  proved require sites.has_ids(observed)

  inverse = placement.transform.inverse()
  by_site = observed.group_by(id => sites.member_of[id])
  references = scene.reference.within(inverse.apply(extent.center), extent.radius * inverse.scale())

  layout = layout_of(scene.observed_points(placement.pairs), scene.tolerance)
  error = max(placement.max_error(), finest_error * scene.tolerance) * inverse.scale()
  width = layout.width * inverse.scale()
  noise = coincidence_radius(scene.tolerance) * inverse.scale()
  chances = by_site.map((site, sightings) => {
    crowd = Crowd.around(scene.reference, inverse.apply(sites.points[site]), noise)
    spread = Circle.around(sightings.map(id => sites.points[id])).radius * inverse.scale()

    // Each sighting is another chance, until they fill the spot that they're spread over.
    min(
      F64(sightings.size) * crowd.chance_of_partner(error, width),
      crowd.chance_of_partner(error + spread, width),
    )
  })

  // Two pairs need no luck, since they fix the transform: any first one, and a second near it. But
  // one ring lies on another in only as many ways as there are first pairs.
  first_pairs = F64(choices) * F64(sites.member_count())
  second_pairs = F64(by_site.size) * F64(references.size) / 2.0
  (free_pairs, transforms) = if layout.is_ring {
    (1, first_pairs)
  } else {
    (2, first_pairs * second_pairs)
  }

  // A search also gets to choose how far its pairs reach, and how the fit spreads their errors.
  // This allowance for that was set by searching unrelated sets. It's 1 if no point is left over.
  count = Set.of(placement.pairs.map(pair => sites.member_of[pair.observed])).size
  if count > chances.size { panic("the circle around the paired points holds them all") }

  spare = F64(choices - count + 1) * F64(sites.member_count() - count + 1)
  trials = transforms * min(F64(count).powi(2), spare)
  -(trials.log10() + log_chance(scene.reference, sites, chances, free_pairs, count))
}

// The logarithm of a bound on the chance that luck takes `free_pairs` up to `count`, given each
// site's chance of a partner. One crowded site can swamp the sum of those, so this also tries
// granting the likeliest sites their pairs, and keeps the lowest bound.
fn log_chance(
  reference: PointSet,
  sites: PointSet,
  take chances: List<F64>,
  free_pairs: Size,
  count: Size,
) -> F64 {
  require count <= chances.size

  chances.sort_by(chance => chance)
  needed = max(count - free_pairs, 0)
  var total = chances[..chances.size - needed].sum(), log_ways = 0.0, lowest = 0.0
  for at, chance in chances.last_items(needed) {
    // Each pair is drawn from the points that are left, and their order doesn't matter.
    used = free_pairs + at
    drawn = F64(at + 1)
    log_ways += (share_left(reference, used) * share_left(sites, used) / drawn).log10()
    total += chance
    lowest = min(lowest, log_ways + drawn * total.log10())
  }

  lowest
}

fn share_left(set: PointSet, used: Int) -> F64 { 1.0 - F64(used) / F64(set.member_count()) }

// The reference points that are nearest to a place, and how far from it they reach.
type Crowd { count: Size, radius: F64 }

// If the nearest few are a tight group, this is the crowd that the group would be part of. Points
// within `noise` of the place may be repeats of one point, so they make no group.
fn Crowd.around(set: PointSet, place: Point, noise: F64) -> Crowd {
  nearest = set.nearest(place, density_sample)
  farthest = nearest.last() else panic("a set that has pairs has members")
  var radius = farthest.distance_squared.sqrt()
  for at, neighbor in nearest {
    gap = neighbor.distance_squared.sqrt()
    if at < 2 or gap <= noise { continue }

    as_a_row = gap * F64(nearest.size - 1) / F64(at)
    radius = min(radius, max_thinning * as_a_row)
  }

  Crowd { count: nearest.size, radius }
}

// The chance that a point in the crowd has one of them within `error` by luck, if they all keep to
// a strip of this width.
fn Crowd.chance_of_partner(self, error: F64, width: F64) -> F64 {
  along = error / @radius
  across = min(1.0, error / min(width, @radius))
  min(1.0, F64(@count) * along * across)
}

// How closely the points follow a line or a circle. Within the tolerance of one, in the root mean
// square, they're a row or else a ring.
fn layout_of(points: [Point], tolerance: F64) -> Layout {
  require not points.is_empty()

  middle = centroid(points)
  offsets = points.map(point => (point - middle) / tolerance)

  // Squaring an offset as a complex number doubles its angle, so opposite ones add up.
  var squares = Point.zero()
  for offset in offsets { squares += offset.rotate(offset) }
  angle = squares.y.atan2(squares.x) / 2.0
  level = offsets.map(offset => offset.rotate(Point { x: angle.cos(), y: -angle.sin() }))
  count = F64(points.size)
  off_line = level.sum(p => p.y * p.y)
  if off_line <= count { return Layout { width: 0.0 } }

  // With the best line along x, the least squares center can be found one coordinate at a time.
  center = Point {
    x: level.sum(p => p.x * p.length_squared()) / level.sum(p => 2.0 * p.x * p.x),
    y: level.sum(p => p.y * p.length_squared()) / level.sum(p => 2.0 * p.y * p.y),
  }

  radius = level.sum(p => distance(p, center)) / count
  off_circle = level.sum(p => (distance(p, center) - radius).powi(2))
  if off_circle <= count { return Layout { width: 0.0, is_ring: true } }

  // A line can go through any two points, and a circle through any three.
  variance = min(off_line / (count - 2.0), off_circle / (count - 3.0))
  Layout { width: width_per_deviation * variance.sqrt() * tolerance }
}
