// Similarity transforms of the plane, and fitting one to pairs of points by least squares.

import vectors { Vec2 }
import ./rules
import ./scales { ScaleRange }

pub type Point = Vec2<F64>

pub fn distance(a: Point, b: Point) -> F64 { (a - b).length() }

// Negates y if it's mirrored, then rotates and scales about the origin, and then shifts.
pub data Transform {
  // Where (1, 0) goes before the shift: the rotation's cosine and sine, times the scale.
  x_axis: Point,
  shift: Point,
  is_mirrored: Bool,
}

// The angle is in radians, from the x axis toward the y axis.
pub fn Transform.new(scale: F64, angle: F64, shift: Point, is_mirrored: Bool = false) -> Transform {
  Transform { x_axis: Point { x: angle.cos(), y: angle.sin() } * scale, shift, is_mirrored }
}

pub fn Transform.scale(self) -> F64 { @x_axis.length() }

// In radians, from -pi to pi.
pub fn Transform.angle(self) -> F64 { @x_axis.y.atan2(@x_axis.x) }

// Maps a reference point to where it would be observed.
pub fn Transform.apply(self, point: Point) -> Point {
  // Without the flag, its matrix is ((cos, -sin), (sin, cos)), whose determinant can't be negative.
  spec cos = @x_axis.x
  spec sin = @x_axis.y
  spec y = if @is_mirrored { -point.y } else { point.y }

  claim identical(result.x, point.x * cos - y * sin + @shift.x)
  claim identical(result.y, point.x * sin + y * cos + @shift.y)

  mirror_if(@is_mirrored, point).rotate(@x_axis) + @shift
}

// The transform that undoes this one, whose scale mustn't be 0. A fitted one's never is.
pub fn Transform.inverse(self) -> Transform {
  x_axis = mirror_if(not @is_mirrored, @x_axis) / @x_axis.length_squared()
  shift = -mirror_if(@is_mirrored, @shift).rotate(x_axis)
  Transform { x_axis, shift, is_mirrored: @is_mirrored }
}

pub fn mirror_if(is_mirrored: Bool, point: Point) -> Point {
  if is_mirrored { Point { x: point.x, y: -point.y } } else { point }
}

pub fn centroid(points: [Point]) -> Point {
  require not points.is_empty()

  // Summing offsets keeps the precision of points that are far from the origin, as on a map.
  var total = Point.zero()
  for point in points { total += point - points[0] }
  points[0] + total / F64(points.size)
}

pub data Circle { center: Point, radius: F64 }

// The smallest circle about the points' centroid that holds them all.
pub fn Circle.around(points: [Point]) -> Circle {
  if points.is_empty() { return Circle { center: Point.zero(), radius: 0.0 } }
  center = centroid(points)
  var radius = 0.0
  for point in points { radius = max(radius, distance(point, center)) }
  Circle { center, radius }
}

// Returns the transform that takes each source to its target with the least sum of squared errors,
// of those whose scale is in `scales`. Returns none if the points don't determine one that can be
// undone, as when they all coincide.
pub fn fit(
  sources: [Point],
  targets: [Point],
  is_mirrored: Bool,
  scales: ScaleRange? = none,
) -> Transform? {
  require sources.size == targets.size

  claim if result is some(fitted) {
    fitted.is_mirrored == is_mirrored
      and rules.has_usable_scale(fitted)
      and rules.keeps_to(fitted, scales)
  }

  if sources.is_empty() { return none }
  source_center = centroid(sources)
  target_center = centroid(targets)

  var moment = Point.zero(), spread = 0.0
  for at, source in sources {
    from = mirror_if(is_mirrored, source - source_center)
    to = targets[at] - target_center
    moment += Point { x: from.dot(to), y: from.cross(to) }
    spread += from.length_squared()
  }

  // The sum grows with the distance from the best `x_axis` of all, so the nearest one allowed is
  // best.
  var x_axis = moment / spread
  if scales is some(range) { x_axis = try range.confine(x_axis) }
  if not (F64.smallest_normal() <= x_axis.length_squared() <= F64.max_value()) { return none }
  shift = target_center - mirror_if(is_mirrored, source_center).rotate(x_axis)
  Transform { x_axis, shift, is_mirrored }
}
