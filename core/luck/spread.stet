// Measures how closely points follow a line or a circle, by fitting each to them.

import ../transform { Circle, Point, centroid, distance }

// An evenly filled strip is this many standard deviations wide.
const width_per_deviation = 3.5

// Along a row or a ring, a point only has to be right in one direction, so luck is far likelier.
// That fades as it widens into a strip or a band. A width that's only noise is 0.
pub data Spread { width: F64, ring: Circle? = none }

pub const scattered = Spread { width: F64.infinity() }

// Within the tolerance of a line or a circle, in the root mean square, they're a row or else a
// ring.
pub fn spread_of(points: [Point], tolerance: F64) -> Spread {
  require not points.is_empty()

  middle = centroid(points)
  offsets = points.map(point => (point - middle) / tolerance)

  // Squaring an offset as a complex number doubles its angle, so opposite ones add up.
  var squares = Point.zero()
  for offset in offsets { squares += offset.rotate(offset) }
  angle = squares.y.atan2(squares.x) / 2.0
  level = offsets.map(offset => offset.rotate(Point { x: angle.cos(), y: -angle.sin() }))
  count = F64(points.size)
  off_line = level.sum(p => p.y * p.y)
  if off_line <= count { return Spread { width: 0.0 } }

  // With the best line along x, the least squares center can be found one coordinate at a time.
  center = Point {
    x: level.sum(p => p.x * p.length_squared()) / level.sum(p => 2.0 * p.x * p.x),
    y: level.sum(p => p.y * p.length_squared()) / level.sum(p => 2.0 * p.y * p.y),
  }

  radius = level.sum(p => distance(p, center)) / count
  off_circle = level.sum(p => (distance(p, center) - radius).powi(2))
  if off_circle <= count {
    offset = center.rotate(Point { x: angle.cos(), y: angle.sin() }) * tolerance
    return Spread {
      width: 0.0,
      ring: Circle { center: middle + offset, radius: radius * tolerance },
    }
  }

  // A line can go through any two points, and a circle through any three.
  variance = min(off_line / (count - 2.0), off_circle / (count - 3.0))
  Spread { width: width_per_deviation * variance.sqrt() * tolerance }
}

// Two pairs need no luck, since they fix the transform: any first one, and a second near it. But
// one ring lies on another in only as many ways as there are first pairs.
pub fn Spread.free_pairs(self) -> Size {
  if @ring is none { 2 } else { 1 }
}
