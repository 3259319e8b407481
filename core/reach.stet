// How far from its pairs a placement can look for more, and which points lie within that.

import ./placement { Placement, Scene }
import ./transform { Circle, Point, Transform, centroid, distance }

pub spec fn is_anchored(scene: Scene, placement: Placement) -> Bool {
  not placement.pairs.is_empty() and scene.has_pairs(placement.pairs)
}

// A probe may reach farther than the tolerance, by as much as the placement's transform could be
// off there, which grows with distance from its pairs.
pub type Reach { tolerance: F64, pair_count: Size, pub readonly center: Point, spread: F64 }

pub fn Reach.new(scene: Scene, placement: Placement) -> Reach {
  proved require is_anchored(scene, placement)

  anchors = scene.observed_points(placement.pairs)
  center = centroid(anchors)
  spread = anchors.sum(anchor => (anchor - center).length_squared())
  Reach { tolerance: scene.tolerance, pair_count: anchors.size, center, spread }
}

pub fn Reach.at(self, point: Point) -> F64 {
  leverage = 1.0 / F64(@pair_count) + (point - @center).length_squared() / @spread
  @tolerance * (1.0 + leverage.sqrt())
}

// The reach if the pairs' errors don't cancel out, but all pull one way, as if they were one pair.
pub fn Reach.at_worst(self) -> Reach {
  Reach { ..self, pair_count: 1, spread: @spread / F64(@pair_count) }
}

// How far its pairs are from their center, in the root mean square.
pub fn Reach.pair_radius(self) -> F64 { (@spread / F64(@pair_count)).sqrt() }

// Where an observed point has to be, to have a partner.
pub fn footprint(scene: Scene, transform: Transform) -> Circle {
  Circle { center, radius } = scene.reference.bounds
  Circle { center: transform.apply(center), radius: radius * transform.scale() + scene.tolerance }
}

pub fn holds_either_set(circle: Circle, scene: Scene, transform: Transform) -> Bool {
  holds(circle, scene.observed.bounds) or holds(circle, footprint(scene, transform))
}

pub fn holds(outer: Circle, inner: Circle) -> Bool {
  distance(outer.center, inner.center) + inner.radius <= outer.radius
}

// These return a set's points in the circle, or none if it has more than `most`.
pub fn few_observed(scene: Scene, circle: Circle, most: Int) -> List<Size>? {
  scene.observed.few_within(circle.center, circle.radius, most)
}

pub fn few_references(
  scene: Scene,
  transform: Transform,
  circle: Circle,
  most: Int,
) -> List<Size>? {
  inverse = transform.inverse()
  scene.reference.few_within(inverse.apply(circle.center), circle.radius * inverse.scale(), most)
}
