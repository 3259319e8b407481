// Grows the two pairs that a vote suggests into a placement of the whole reference.
//
// A transform from one short base is only good near that base. So the points are paired in a circle
// that keeps doubling, with a new fit each time.

import ./placement { Pair, Placement, Scene }
import ./rules
import ./transform { Circle, Point, Transform, centroid, distance }

// A guess is abandoned once both sets have this many points in the circle for each pair.
const max_points_per_pair = 8

// Returns none if the guess leads nowhere, or as soon as `is_known` says that it leads to old news.
pub fn refine(
  scene: Scene,
  seed: [Pair],
  is_mirrored: Bool,
  is_known: fn(Placement) -> Bool,
) -> Placement? {
  claim if result is some(placement) {
    placement.transform.is_mirrored == is_mirrored
      and rules.is_one_to_one(placement.pairs)
      and rules.is_within_tolerance(
        placement, scene.reference.points, scene.observed.points, scene.tolerance,
      )
  }

  // The first circle holds every triangle on the base.
  var circle = Circle.around(seed.map(pair => scene.observed.points[pair.observed]))
  circle.radius = 2.0 * (circle.radius + scene.tolerance)
  guess = try scene.fit_to(seed, is_mirrored)
  var best = try extend(scene, guess, scene.observed.within(circle.center, circle.radius))
  loop {
    circle.radius *= 2.0
    probes = scene.observed.within(circle.center, circle.radius)
    if extend(scene, best, probes) is some(larger) and larger.pairs.size > best.pairs.size {
      best = larger
    } else if holds_either_set(circle, scene, best.transform) {
      return best
    }

    if is_hopeless(scene, best, circle, probes.size) or is_known(best) { return none }
  }
}

// Pairs the probes afresh and fits them. A probe may reach farther than the tolerance, by as much
// as the placement's transform could be off there, which grows with distance from its pairs.
fn extend(scene: Scene, placement: Placement, probes: [Size]) -> Placement? {
  anchors = placement.pairs.map(pair => scene.observed.points[pair.observed])
  center = centroid(anchors)
  spread = anchors.sum(anchor => (anchor - center).length_squared())
  pairs = scene.pair_up(probes, placement.transform, point => {
    leverage = 1.0 / F64(anchors.size) + (point - center).length_squared() / spread
    scene.tolerance * (1.0 + leverage.sqrt())
  })

  scene.settle(pairs, placement.transform.is_mirrored)
}

fn holds_either_set(circle: Circle, scene: Scene, transform: Transform) -> Bool {
  (reference, observed) = (scene.reference.bounds, scene.observed.bounds)
  holds(circle, observed.center, observed.radius)
    or holds(
      circle,
      transform.apply(reference.center),
      reference.radius * transform.scale() + scene.tolerance,
    )
}

fn holds(circle: Circle, center: Point, radius: F64) -> Bool {
  distance(circle.center, center) + radius <= circle.radius
}

fn is_hopeless(scene: Scene, placement: Placement, circle: Circle, observed_count: Size) -> Bool {
  most = max_points_per_pair * placement.pairs.size
  if observed_count <= most { return false }

  inverse = placement.transform.inverse()
  scene.reference.within(inverse.apply(circle.center), circle.radius * inverse.scale()).size > most
}
