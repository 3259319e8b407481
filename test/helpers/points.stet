// Sets of points for the tests and the scripts to share. Some seeds were picked for a bug, so the
// order in which these draw their random numbers has to stay as it is.

import math { tau }
import pointmatch { Point, Transform }
import random { Rng }

pub const bracket = [at(0.0, 0.0), at(40.0, 0.0), at(55.0, 20.0), at(30.0, 45.0), at(5.0, 30.0)]

pub fn at(x: F64, y: F64) -> Point { Point { x, y } }

pub fn direction(angle: F64) -> Point { at(angle.cos(), angle.sin()) }

// Anywhere in a square that has a corner at the origin.
pub fn in_square(edit rng: Rng, side: F64) -> Point { at(rng.float(), rng.float()) * side }

// Anywhere in a disc about the origin.
pub fn in_disc(edit rng: Rng, radius: F64) -> Point {
  direction(tau * rng.float()) * (radius * rng.float().sqrt())
}

pub fn scatter(edit rng: Rng, count: Size, side: F64) -> List<Point> {
  List.filled_by(count, _ => in_square(edit rng, side))
}

// Scattered points that are about 100 apart, however many there are.
pub fn star_field(edit rng: Rng, count: Size) -> List<Point> {
  scatter(edit rng, count, 100.0 * F64(count).sqrt())
}

// Points evenly spaced on a circle about the origin.
pub fn ring(count: Size, radius: F64) -> List<Point> {
  List.filled_by(count, i => direction(tau * F64(i) / F64(count)) * radius)
}

// Points 10 apart.
pub fn grid(columns: Size, rows: Size) -> List<Point> {
  List.filled_by(columns * rows, i => at(F64(i % columns), F64(i / columns)) * 10.0)
}

// Holes in no pattern, about 100 apart and never under 20.
pub fn part(edit rng: Rng, count: Size) -> List<Point> {
  jitter(edit rng, grid(3, count)[..count], 4.0).map(hole => hole * 10.0)
}

// Moves each point to somewhere within `noise` of where it was.
pub fn jitter(edit rng: Rng, points: [Point], noise: F64) -> List<Point> {
  points.map(point => point + in_disc(edit rng, noise))
}

pub fn moved(points: [Point], transform: Transform) -> List<Point> {
  points.map(point => transform.apply(point))
}

pub fn scaled(points: [Point], factor: F64) -> List<Point> { points.map(point => point * factor) }

pub fn shifted(points: [Point], x: F64, y: F64) -> List<Point> {
  points.map(point => point + at(x, y))
}

// The points, and then each again a hair away.
pub fn twice(points: [Point]) -> List<Point> { points.list() + shifted(points, 0.001, 0.0) }

// The points, and then two more rough measurements of each.
pub fn thrice(points: [Point]) -> List<Point> {
  points.list() + shifted(points, 0.03, 0.0) + shifted(points, 0.0, 0.03)
}
