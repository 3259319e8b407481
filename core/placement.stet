// Pairs the points of two sets under a transform, and fits a transform to the pairs.

import ./coincidence { coincidence_radius }
import ./point_set { PointSet }
import ./rules
import ./scales { ScaleRange }
import ./thinning
import ./transform { Point, Transform, distance, fit }

// Any two pairs fit some transform exactly, so it takes three to mean anything.
pub const fewest_pairs = 3

// The positions of two points in their lists, and how far apart the transform leaves them.
pub data Pair { reference: Size, observed: Size, error: F64 }

// One way to lay a reference over the observed points.
pub data Placement { transform: Transform, pairs: List<Pair> }

pub fn Placement.max_error(self) -> F64 {
  claim result.is_nan() or (result >= 0.0 and every pair in @pairs { pair.error <= result })
  claim if result.is_nan() {
    any pair in @pairs { pair.error.is_nan() }
  } else {
    result == 0.0 or any pair in @pairs { pair.error == result }
  }

  var worst = 0.0
  for pair in @pairs { worst = max(worst, pair.error) }
  worst
}

// The root of the mean of the pairs' squared errors.
pub fn Placement.rms_error(self) -> F64 {
  (@pairs.sum(pair => pair.error * pair.error) / F64(@pairs.size)).sqrt()
}

// The two sets that are being compared. The tolerance is in the observed set's units.
pub data Scene {
  reference: read PointSet,
  observed: read PointSet,
  tolerance: F64,
  scales: ScaleRange? = none,
  // If so, a reference point is never paired if it coincides with an earlier one.
  skips_copies: Bool = false,
}

// Each pair names a point of each set.
pub spec fn Scene.has_pairs(self, pairs: [Pair]) -> Bool {
  every pair in pairs {
    pair.reference < @reference.points.size and pair.observed < @observed.points.size
  }
}

pub fn Scene.observed_points(self, pairs: [Pair]) -> List<Point> {
  proved require @has_pairs(pairs)

  pairs.map(pair => @observed.points[pair.observed])
}

pub fn Scene.distinct_count(self, placement: Placement) -> Size {
  proved require @has_pairs(placement.pairs)

  thinning.distinct_count(placement, @reference.points, @observed.points, @tolerance)
}

// Gives each of the observed points in `probes` the nearest free reference point within its
// `reach`. The points that are closest to one choose first.
pub fn Scene.pair_up(
  self,
  probes: [Size],
  transform: Transform,
  reach: fn(Point) -> F64,
) -> List<Pair> {
  proved require @observed.has_ids(probes)

  claim rules.is_one_to_one(result) and @has_pairs(result) and result.size <= probes.size

  inverse = transform.inverse()
  var offers = probes.filter_map(id => @offer(id, inverse, reach, _ => true))
  prove @has_pairs(offers)
  offers.sort_by(offer => offer.error)
  prove @has_pairs(offers)

  var pairs = List<Pair>(), taken = Set<Size>(), served = Set<Size>()
  for at, offer in offers {
    invariant rules.is_one_to_one(pairs) and @has_pairs(pairs) and pairs.size <= at
    invariant every made in pairs { taken.has(made.reference) and served.has(made.observed) }

    if served.has(offer.observed) { continue }
    pair = if taken.has(offer.reference) {
      @offer(offer.observed, inverse, reach, id => not taken.has(id)) else continue
    } else {
      offer
    }

    taken.add(pair.reference)
    served.add(pair.observed)
    pairs.push(pair)
  }

  pairs.sort_by_int(pair => pair.observed)
  pairs
}

fn Scene.offer(
  self,
  observed: Size,
  inverse: Transform,
  reach: fn(Point) -> F64,
  is_free: fn(Size) -> Bool,
) -> Pair? {
  proved require observed < @observed.points.size

  claim if result is some(pair) {
    pair.observed == observed
      and pair.reference < @reference.points.size
      and is_free(pair.reference)
  }

  point = @observed.points[observed]
  scale = inverse.scale()
  separation = if @skips_copies { some(coincidence_radius(@tolerance) * scale) } else { none }
  found =
    try @reference.nearest_where(inverse.apply(point), reach(point) * scale, is_free, separation)
  Pair { reference: found.id, observed, error: found.distance_squared.sqrt() / scale }
}

// Fits a transform to the pairs, and drops the worst until the rest are within tolerance of their
// own fit. Returns none if too few are left.
pub fn Scene.settle(self, take pairs: List<Pair>, is_mirrored: Bool) -> Placement? {
  proved require @has_pairs(pairs)

  claim terminates
  claim if result is some(placement) {
    placement.transform.is_mirrored == is_mirrored
      and placement.pairs.size >= fewest_pairs
      and rules.is_fitted(placement, @reference.points, @observed.points, @scales)
      and rules.is_within_tolerance(placement, @reference.points, @observed.points, @tolerance)
  }

  claim if result is some(placement) and rules.is_one_to_one(old pairs) {
    rules.is_one_to_one(placement.pairs)
  }

  while pairs.size >= fewest_pairs {
    invariant if rules.is_one_to_one(old pairs) { rules.is_one_to_one(pairs) }
    decreases pairs.size

    placement = try @fit_to(pairs, is_mirrored)
    if placement.pairs.all(pair => pair.error <= @tolerance) { return placement }
    pairs = placement.without_worst(@tolerance)
  }

  none
}

// A wrong pair pulls right ones out of tolerance too, so only those near the worst go.
fn Placement.without_worst(self, tolerance: F64) -> List<Pair> {
  proved require any pair in @pairs { not (pair.error <= tolerance) }
  proved require every pair in @pairs { not (pair.error < 0.0) }

  claim result.size < @pairs.size
  claim every pair in result {
    any kept in @pairs { identical(pair, kept) }
  }

  claim if rules.is_one_to_one(@pairs) { rules.is_one_to_one(result) }

  cutoff = 0.8 * @max_error()
  prove any pair in @pairs { not (pair.error <= tolerance or pair.error < cutoff) }
  @pairs.filter(pair => pair.error <= tolerance or pair.error < cutoff)
}

// Fits a transform to all the pairs, and measures their errors under it.
pub fn Scene.fit_to(self, pairs: [Pair], is_mirrored: Bool) -> Placement? {
  proved require @has_pairs(pairs)

  claim if result is some(placement) and rules.is_one_to_one(pairs) {
    rules.is_one_to_one(placement.pairs)
  }

  sources = pairs.map(pair => @reference.points[pair.reference])
  targets = @observed_points(pairs)
  transform = try fit(sources, targets, is_mirrored, @scales)
  measured = pairs.map(pair => {
    expected = transform.apply(@reference.points[pair.reference])
    Pair { ..pair, error: distance(expected, @observed.points[pair.observed]) }
  })

  Placement { transform, pairs: measured }
}
