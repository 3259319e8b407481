// Grows the two pairs that a vote suggests into a placement of the whole reference.
//
// A transform from one short base is only good near that base. So the points are paired in a circle
// that keeps doubling, with a new fit each time.

import random
import ./placement { Pair, Placement, Scene, fewest_pairs }
import ./reach { Reach, few_observed, few_references, footprint, holds_either_set, is_anchored }
import ./rules
import ./transform { Circle, distance }

// A guess is abandoned once both sets have this many points in the circle for each pair, unless
// it already rules out luck. The sets may share only a corner.
const max_points_per_pair = 8

// About 400 take a circle from the finest tolerance to one that holds any points that are accepted.
pub const max_doublings = 1000

// The number of a sample's points that find a partner has a standard deviation of 4 at most, and
// the margin is three times that.
const sample_size = 64
const sample_margin = 12

pub spec fn is_settled(scene: Scene, placement: Placement, is_mirrored: Bool) -> Bool {
  opaque

  (reference, observed) = (scene.reference.points, scene.observed.points)
  is_anchored(scene, placement)
    and placement.transform.is_mirrored == is_mirrored
    and rules.is_one_to_one(placement.pairs)
    and rules.is_fitted(placement, reference, observed, scene.scales)
    and rules.is_within_tolerance(placement, reference, observed, scene.tolerance)
}

// A guess on its way outward: its best placement so far, and the circle that's been searched.
pub data Growth { best: Placement, circle: Circle }

// Returns none if the guess leads nowhere.
pub fn start_growth(scene: Scene, seed: [Pair], is_mirrored: Bool) -> Growth? {
  proved require scene.has_pairs(seed)

  claim if result is some(growth) { is_settled(scene, growth.best, is_mirrored) }

  // The first circle holds every triangle on the base.
  var circle = Circle.around(scene.observed_points(seed))
  circle.radius = 2.0 * (circle.radius + scene.tolerance)
  guess = try scene.fit_to(seed, is_mirrored)
  best = try extend(scene, guess, scene.observed.within(circle.center, circle.radius))
  Growth { best, circle }
}

// Doubles the circle, and pairs its points afresh. Returns false once there's no more to gain.
pub fn Growth.widen(edit self, scene: Scene) -> Bool {
  proved require is_settled(scene, @best, @best.transform.is_mirrored)

  claim is_settled(scene, @best, old @best.transform.is_mirrored)

  @circle.radius *= 2.0
  probes = probes_in(scene, @best, @circle, Reach(scene, @best))
  if extend(scene, @best, probes) is some(next) and is_better(scene, next, @best) {
    @best = next
    return true
  }

  not holds_either_set(@circle, scene, @best.transform)
}

// With no more pairs, a placement can still improve by giving its points closer partners. Trading a
// whole pair for another doesn't count, since a fit can bend to reach a distant speck.
pub fn is_better(scene: Scene, next: Placement, best: Placement) -> Bool {
  proved require scene.has_pairs(next.pairs), scene.has_pairs(best.pairs)

  // Counting takes time, and can only matter if points are given up.
  if not has_points_of(next, best) {
    gain = scene.distinct_count(next) - scene.distinct_count(best)
    if gain != 0 { return gain > 0 }
  }

  if next.pairs.size != best.pairs.size { return next.pairs.size > best.pairs.size }
  if next.rms_error() >= best.rms_error() { return false }

  references = Set.of(best.pairs.map(pair => pair.reference))
  observed = Set.of(best.pairs.map(pair => pair.observed))
  next.pairs.all(pair => references.has(pair.reference) or observed.has(pair.observed))
}

// Pairs are in the order of their observed points.
fn has_points_of(placement: Placement, other: Placement) -> Bool {
  other.pairs.all(wanted => {
    at = placement.pairs.partition_point(pair => pair.observed < wanted.observed)
    placement.pairs.get(at)?.observed == wanted.observed
  })
}

// The most pairs that a placement is at all likely to grow to, judging by a sample of the points.
pub fn prospect(scene: Scene, placement: Placement) -> Size {
  proved require is_anchored(scene, placement)

  area = footprint(scene, placement.transform)
  covered = scene.observed.within(area.center, area.radius)
  if covered.size <= sample_size { return covered.size }

  var rng = random.new(0)
  sample = List.filled_by(sample_size, i => {
    covered[rng.between(i * covered.size / sample_size, (i + 1) * covered.size / sample_size - 1)]
  })

  covered.size * (pair_loosely(scene, placement, sample).size + sample_margin) / sample_size
}

// Pairs the probes under the placement's transform, and fits a new one.
pub fn extend(scene: Scene, placement: Placement, probes: [Size]) -> Placement? {
  proved require is_anchored(scene, placement), scene.observed.has_ids(probes)

  claim if result is some(larger) { is_settled(scene, larger, placement.transform.is_mirrored) }

  scene.settle(pair_loosely(scene, placement, probes), placement.transform.is_mirrored)
}

// The observed points in the circle that are worth pairing. If only they are many, the reference's
// points pick them, or one far point in a reference would have each guess go through a whole
// picture.
pub fn probes_in(scene: Scene, placement: Placement, circle: Circle, reach: Reach) -> List<Size> {
  proved require is_anchored(scene, placement)

  claim scene.observed.has_ids(result)

  most = max_points_per_pair * placement.pairs.size
  if few_observed(scene, circle, most) is some(ids) { return ids }
  references = few_references(scene, placement.transform, circle, most)
    else return scene.observed.within(circle.center, circle.radius)

  var probes = List<Size>()
  for id in references {
    expected = placement.transform.apply(scene.reference.points[id])
    probes.extend(scene.observed.within(expected, reach.at(expected)))
  }

  probes.sort()
  probes.dedup()
  probes
}

fn pair_loosely(scene: Scene, placement: Placement, probes: [Size]) -> List<Pair> {
  proved require is_anchored(scene, placement), scene.observed.has_ids(probes)

  claim rules.is_one_to_one(result) and scene.has_pairs(result) and result.size <= probes.size

  reach = Reach(scene, placement)
  scene.pair_up(probes, placement.transform, point => reach.at(point))
}

pub fn Growth.is_hopeless(self, scene: Scene) -> Bool {
  most = max_points_per_pair * @best.pairs.size
  few_references(scene, @best.transform, @circle, most) is none
    and few_observed(scene, @circle, most) is none
}
