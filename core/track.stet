// Finds the row or ring that a placement's pairs mostly lie on, if the sets have one.

import math { pi }
import ./point_set { evenly_spaced }
import ./support { sites_of }
import ./transform { Point, distance }

// Lines and circles are tried through this many of the paired points.
const anchor_count = 6

// How far a track's points may be from its middle, in tolerances, with the widest first.
const half_widths = [8.0, 4.0, 2.0, 1.0]

// Scattered points would be on a track as often as these are only once in 10 to this power.
const min_surprise = 2.0

// A strip along a circle that goes through `origin` and bends toward `normal`. A line is a circle
// with no curvature.
pub type Track { origin: Point, normal: Point, curvature: F64, half_width: F64 = 0.0 }

// Returns a track with at least half of the `paired` points, and too many of the other `nearby`
// ones for chance. It's those that show a row, since three points of any pattern may happen to line
// up.
pub fn find_track(paired: [Point], nearby: [Point], tolerance: F64) -> Track? {
  claim if result is some(track) { paired.any(point => track.has(point)) }

  tracks = tracks_through_half(paired, tolerance)
  if tracks.is_empty() { return none }

  sites = sites_of(paired + nearby, tolerance)
  unpaired = sites.members().filter(id => id >= paired.size).map(id => sites.points[id])
  best = try tracks.max_by(track => track.surprise(unpaired))
  if best.surprise(unpaired) > min_surprise { best } else { none }
}

// The narrowest track that has all the points, if any does.
pub fn track_through(points: [Point], tolerance: F64) -> Track? {
  tracks =
    tracks_through_half(points, tolerance).filter(track => points.all(point => track.has(point)))
  try tracks.min_by(track => track.half_width)
}

fn tracks_through_half(points: [Point], tolerance: F64) -> List<Track> {
  claim every track in result { points.any(point => track.has(point)) }

  var tracks = List<Track>()
  for curve in curves_through(points) {
    // It takes two points to fix a line, and three to fix a circle.
    fewest = max(points.size.ceil_div(2), if curve.curvature == 0.0 { 3 } else { 4 })
    for half_width in half_widths {
      track = Track { ..curve, half_width: half_width * tolerance }
      if points.count(point => track.has(point)) < fewest { break }
      tracks.push(track)
    }
  }

  tracks
}

pub fn Track.has(self, point: Point) -> Bool {
  offset = point - @origin
  (@normal.dot(offset) - 0.5 * @curvature * offset.length_squared()).abs() <= @half_width
}

// The line through each two of a few of the points, and the circle through each three.
fn curves_through(points: [Point]) -> List<Track> {
  anchors = evenly_spaced(points.size, anchor_count).map(at => points[at])
  var curves = List<Track>()
  for i, origin in anchors {
    // Inverting about the origin makes each circle through it a line.
    images = anchors[..i].map(point => (point - origin) / (point - origin).length_squared())
    for j, image in images {
      curves.push(Track { origin, normal: normal_to(image), curvature: 0.0 })
      for other in images[..j] {
        normal = normal_to(image - other)
        curves.push(Track { origin, normal, curvature: 2.0 * normal.dot(image) })
      }
    }
  }

  curves
}

fn normal_to(direction: Point) -> Point {
  Point { x: -direction.y, y: direction.x } / direction.length()
}

// Minus the logarithm to base 10 of a bound on the chance that so many of the points would be on
// the track, if each lay in any direction from its origin.
fn Track.surprise(self, points: [Point]) -> F64 {
  found = F64(points.count(point => @has(point)))
  expected = points.sum(point => min(1.0, 2.0 / pi * @half_width / distance(point, @origin)))
  if found <= expected { return 0.0 }

  (found * (found / expected).ln() - found + expected) / F64(10).ln()
}
