// Finds the rows or the ring that a placement's pairs lie on, if the sets have any.

import math { pi }
import ../coincidence { coincidence_radius, sites_of }
import ../point_set { evenly_spaced }
import ../transform { Point, distance }
import ./spread { Spread }

// Lines and circles are tried through this many of the paired points.
const anchor_count = 6

// Rows are looked for through this many of the paired points, toward this many of the others.
const row_anchor_count = 16
const row_aim_count = 48

// How far a track's points may be from its middle, in tolerances, with the widest first.
const half_widths = [8.0, 4.0, 2.0, 1.0]

// How far a grid's points may be off its pitch, in tolerances.
const grid_play = 0.25

// Scattered points would be on a track as often as these are only once in 10 to this power.
const min_surprise = 2.0

// A strip along a circle that goes through `origin` and bends toward `normal`. A line is a circle
// with no curvature. Its `half_width` says which points are on it, and leaves room to spare.
pub type Track {
  origin: Point,
  normal: Point,
  curvature: F64,
  half_width: F64 = 0.0,
  // The width of those points' own Spread. Until that's measured it's 0, which helps luck most.
  pub readonly filled_width: F64 = 0.0,
}

pub fn Track.filled_by(self, spread: Spread) -> Track {
  Track { ..self, filled_width: spread.width }
}

// Returns a track with at least half of the `paired` points, and too many of the other `nearby`
// ones for chance. It's those that show a row, since three points of any pattern may happen to line
// up.
pub fn find_track(paired: [Point], nearby: [Point], tolerance: F64) -> Track? {
  claim if result is some(track) { paired.any(point => track.has(point)) }

  tracks = tracks_through_half(paired, tolerance)
  if tracks.is_empty() { return none }

  unpaired = unpaired_sites(paired, nearby, tolerance)
  best = try tracks.max_by(track => track.surprise(unpaired))
  if best.surprise(unpaired) > min_surprise { best } else { none }
}

// Returns the straight tracks that have a `paired` point, and too many other `nearby` ones for
// chance.
pub fn find_rows(paired: [Point], nearby: [Point], tolerance: F64) -> List<Track> {
  anchors = evenly_spaced(paired.size, row_anchor_count).map(at => paired[at])
  var rows = List<Track>(), unpaired = unpaired_sites(paired, nearby, tolerance)
  for anchor in anchors {
    if rows.any(row => row.has(anchor)) { continue }

    row = row_through(anchor, anchors, unpaired, tolerance) else continue
    unpaired.retain(point => not row.has(point))
    rows.push(row)
  }

  rows
}

fn row_through(origin: Point, anchors: [Point], unpaired: [Point], tolerance: F64) -> Track? {
  others = anchors.filter(anchor => anchor != origin)
  aims = evenly_spaced(unpaired.size, row_aim_count).map(at => unpaired[at])
  strips = half_widths.map(half_width => {
    Track { origin, normal: Point.zero(), curvature: 0.0, half_width: half_width * tolerance }
  })

  expected = strips.map(strip => strip.expected_count(unpaired))
  var best: Track? = none, most = min_surprise
  for at, aim in others + aims {
    // A line that's aimed at an unpaired point has that one for nothing, and is one of many.
    (free, penalty) = if at < others.size { (0, 0.0) } else { (1, F64(aims.size).log10()) }
    normal = normal_to(aim - origin)
    for level, strip in strips {
      found = unpaired.count(point => normal.dot(point - origin).abs() <= strip.half_width)
      if found <= free { break }

      surprise = surprise_at(found - free, expected[level]) - penalty
      if surprise > most { (best, most) = (some(Track { ..strip, normal }), surprise) }
    }
  }

  best
}

fn unpaired_sites(paired: [Point], nearby: [Point], tolerance: F64) -> List<Point> {
  sites = sites_of(paired + nearby, tolerance)
  sites.members().filter(id => id >= paired.size).map(id => sites.points[id])
}

// Whether the first point is a corner of several parallelograms, so exact that chance seldom makes
// them.
pub fn is_on_grid(points: [Point], tolerance: F64) -> Bool {
  corner = points.first() else return false
  sides = points[1..].map(point => point - corner)
  var diagonals = List<Point>()
  for at, a in sides {
    for b in sides[..at] {
      is_flat = a.cross(b).abs() <= coincidence_radius(tolerance) * max(a.length(), b.length())
      if not is_flat { diagonals.push(a + b) }
    }
  }

  limit = (grid_play * tolerance).powi(2)
  diagonals.count(diagonal => sides.any(side => (side - diagonal).length_squared() <= limit)) >= 2
}

// The narrowest track that has all the points, if any does.
pub fn track_through(points: [Point], tolerance: F64) -> Track? {
  tracks =
    tracks_through_half(points, tolerance).filter(track => points.all(point => track.has(point)))
  try tracks.min_by(track => track.half_width)
}

fn tracks_through_half(points: [Point], tolerance: F64) -> List<Track> {
  claim every track in result { points.any(point => track.has(point)) }

  var tracks = List<Track>()
  for curve in curves_through(points) {
    // It takes two points to fix a line, and three to fix a circle.
    fewest = max(points.size.ceil_div(2), if curve.curvature == 0.0 { 3 } else { 4 })
    for half_width in half_widths {
      track = Track { ..curve, half_width: half_width * tolerance }
      if points.count(point => track.has(point)) < fewest { break }
      tracks.push(track)
    }
  }

  tracks
}

pub fn Track.has(self, point: Point) -> Bool {
  offset = point - @origin
  (@normal.dot(offset) - 0.5 * @curvature * offset.length_squared()).abs() <= @half_width
}

pub fn Track.has_unpaired(self, points: [Point], paired: [Point], tolerance: F64) -> Bool {
  points.any(point => {
    @has(point) and paired.all(other => distance(point, other) > coincidence_radius(tolerance))
  })
}

// The line through each two of a few of the points, and the circle through each three.
fn curves_through(points: [Point]) -> List<Track> {
  anchors = evenly_spaced(points.size, anchor_count).map(at => points[at])
  var curves = List<Track>()
  for i, origin in anchors {
    // Inverting about the origin makes each circle through it a line.
    images = anchors[..i].map(point => (point - origin) / (point - origin).length_squared())
    for j, image in images {
      curves.push(Track { origin, normal: normal_to(image), curvature: 0.0 })
      for other in images[..j] {
        normal = normal_to(image - other)
        curves.push(Track { origin, normal, curvature: 2.0 * normal.dot(image) })
      }
    }
  }

  curves
}

fn normal_to(direction: Point) -> Point {
  Point { x: -direction.y, y: direction.x } / direction.length()
}

// Minus the logarithm to base 10 of a bound on the chance that so many of the points would be on
// the track, if each lay in any direction from its origin.
fn Track.surprise(self, points: [Point]) -> F64 {
  surprise_at(points.count(point => @has(point)), @expected_count(points))
}

fn Track.expected_count(self, points: [Point]) -> F64 {
  points.sum(point => min(1.0, 2.0 / pi * @half_width / distance(point, @origin)))
}

fn surprise_at(count: Int, expected: F64) -> F64 {
  found = F64(count)
  if found <= expected { return 0.0 }

  (found * (found / expected).ln() - found + expected) / F64(10).ln()
}
