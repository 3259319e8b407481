// Sets of points for the tests to share.

import math { tau }
import pointmatch { Index, Match, Options, Pair, Point, ScaleRange, Transform }
import random { Rng }
import /core/findings { Finding }
import /core/placement { Placement, Scene }
import /core/transform { distance }

pub fn at(x: F64, y: F64) -> Point { Point { x, y } }

// Points spread at random over a square that has a corner at the origin.
pub fn scatter(edit rng: Rng, count: Size, side: F64) -> List<Point> {
  List.filled_by(count, _ => at(rng.float(), rng.float()) * side)
}

// Moves each point to somewhere within `noise` of where it was.
pub fn jitter(edit rng: Rng, points: [Point], noise: F64) -> List<Point> {
  points.map(point => point + direction(tau * rng.float()) * (noise * rng.float().sqrt()))
}

pub fn direction(angle: F64) -> Point { at(angle.cos(), angle.sin()) }

// Points evenly spaced on a circle about the origin.
pub fn ring(count: Size, radius: F64) -> List<Point> {
  List.filled_by(count, i => direction(tau * F64(i) / F64(count)) * radius)
}

// Points 10 apart.
pub fn grid(columns: Size, rows: Size) -> List<Point> {
  List.filled_by(columns * rows, i => at(F64(i % columns), F64(i / columns)) * 10.0)
}

// Holes in no pattern, about 100 apart and never under 20.
pub fn part(edit rng: Rng, count: Size) -> List<Point> {
  jitter(edit rng, grid(3, count)[..count], 4.0).map(hole => hole * 10.0)
}

// Searches for one reference.
pub fn find(reference: [Point], observed: [Point], options: Options) -> List<Match> {
  var index = Index()
  _ = index.add("pattern", reference)
  index.find(observed, options)
}

// The default options, with a range of scales.
pub fn between(lowest: F64, highest: F64, tolerance: F64 = 0.1) -> Options {
  Options { tolerance, scales: ScaleRange { lowest, highest } }
}

pub fn only(matches: [Match]) -> Match {
  expect matches.size == 1
  matches[0]
}

pub fn moved(points: [Point], transform: Transform) -> List<Point> {
  points.map(point => transform.apply(point))
}

// Each pair as its reference point's position and its observed point's.
pub fn ids(pairs: [Pair]) -> List<(Size, Size)> {
  pairs.map(pair => (pair.reference, pair.observed))
}

// Pairs the first `count` points of each set in order, without moving them.
pub fn in_order(scene: Scene, count: Size) -> Placement {
  pairs = List.filled_by(count, id => {
    error = distance(scene.reference.points[id], scene.observed.points[id])
    Pair { reference: id, observed: id, error }
  })

  Placement { transform: Transform(1.0, 0.0, at(0.0, 0.0)), pairs }
}

// Pairs each of these observed points with the reference point that's `offset` further on.
pub fn pairs_of(observed: [Size], offset: Size = 0) -> List<Pair> {
  observed.map(id => Pair { reference: id + offset, observed: id, error: 0.0 })
}

pub fn finding_of(observed: [Size], offset: Size = 0) -> Finding {
  transform = Transform(1.0, 0.0, at(0.0, 0.0))
  placement = Placement { transform, pairs: pairs_of(observed, offset) }
  Finding { reference: 7, placement, distinct_count: observed.size, significance: 5.0 }
}
