// Sets of points for the tests to share.

import math { tau }
import random { Rng }
import /core/transform { Point }

pub fn at(x: F64, y: F64) -> Point { Point { x, y } }

// Points spread at random over a square that has a corner at the origin.
pub fn scatter(edit rng: Rng, count: Size, side: F64) -> List<Point> {
  List.filled_by(count, _ => at(rng.float(), rng.float()) * side)
}

// Moves each point to somewhere within `noise` of where it was.
pub fn jitter(edit rng: Rng, points: [Point], noise: F64) -> List<Point> {
  points.map(point => point + direction(tau * rng.float()) * (noise * rng.float().sqrt()))
}

pub fn direction(angle: F64) -> Point { at(angle.cos(), angle.sin()) }

// Points evenly spaced on a circle about the origin.
pub fn ring(count: Size, radius: F64) -> List<Point> {
  List.filled_by(count, i => direction(tau * F64(i) / F64(count)) * radius)
}
