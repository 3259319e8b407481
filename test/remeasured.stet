// Measuring holes again, in either set, changes no verdict on a part's size. Each part is drawn at
// random, and searched for with one listing of each hole and then with repeats.

import math { tau }
import pointmatch { Options, Point, ScaleRange, Transform }
import random { Rng }
import ./helpers/points { in_disc, jitter, moved, scatter }
import ./helpers/searches { find }

data WrongVerdicts { count: Int }

const tolerance = 0.1

// The parts are `side` wide, and their scale is outside the range by up to the share `excess`.
// Repeats are up to `spread` from a hole's first listing, which is observed with `noise`.
data Kind {
  trials: Size,
  holes: Size,
  side: F64,
  excess: F64,
  spread: F64 = 0.001,
  noise: F64 = 0.0,
}

const kinds = [
  Kind { trials: 40, holes: 150, side: 80.0, excess: 0.01 },
  Kind { trials: 12, holes: 500, side: 150.0, excess: 0.008 },
  Kind { trials: 20, holes: 100, side: 100.0, excess: 0.0, noise: 0.05 },
  Kind { trials: 400, holes: 20, side: 100.0, excess: 0.008, spread: 0.04 },
  Kind { trials: 50, holes: 100, side: 100.0, excess: 0.025, spread: 0.04 },
  Kind { trials: 15, holes: 300, side: 160.0, excess: 0.003, spread: 0.04 },
  Kind { trials: 300, holes: 10, side: 100.0, excess: 0.0, spread: 0.04, noise: 0.05 },
  Kind { trials: 500, holes: 15, side: 100.0, excess: 0.0, noise: 0.085 },
]

fn main() {
  var count = 0
  for kind in kinds {
    wrong = List.filled_by(kind.trials, seed => seed).filter(seed => not keeps_verdict(kind, seed))
    Console.print("{kind}: wrong for the seeds {wrong}")
    count += wrong.size
  }

  if count > 0 { fail WrongVerdicts { count } }
}

fn keeps_verdict(kind: Kind, seed: Size) -> Bool {
  var rng = random.new(seed)
  holes = scatter(edit rng, kind.holes, kind.side)
  leeway = if rng.chance(0.75) { 0.0 } else { 0.001 }
  excess = kind.excess * (0.25 + 0.75 * rng.float())
  scale = 1.0 + (leeway + excess) * if rng.chance(0.5) { 1.0 } else { -1.0 }
  camera = Transform(scale, tau * rng.float(), Point { x: 7.0, y: -3.0 }, rng.chance(0.25))
  seen = jitter(edit rng, moved(holes, camera), kind.noise)
  options = Options {
    tolerance,
    allow_mirror: camera.is_mirrored,
    scales: ScaleRange { lowest: 1.0 - leeway, highest: 1.0 + leeway },
  }

  once = find(holes, seen, options)
  reference = with_repeats(edit rng, holes, rng.between(0, 2), kind.spread)
  observed =
    with_repeats(edit rng, seen, if rng.chance(0.8) { rng.between(0, 2) } else { 6 }, kind.spread)
  again = find(reference, observed, options)

  // The search can miss a part that barely has half of its holes in, with repeats or without.
  match once {
    [] => again.is_empty() or (again.size == 1 and half_can_fit(holes, excess))
    [found] if found.coverage == 1.0 => again is [only] and only.coverage == 1.0
    [found] if found.coverage >= 0.6 => again is [only] and only.coverage >= 0.5
    else => again.size <= once.size
  }
}

// A hole's error is at least `excess` times its distance from the place where the fit is right. So
// this tries each circle of that reach through two holes.
fn half_can_fit(holes: [Point], excess: F64) -> Bool {
  reach = tolerance / excess
  holes.any(a => holes.any(b => {
    half = (b - a) / 2.0
    across = (reach * reach / half.length_squared() - 1.0).sqrt()
    center = a + half + Point { x: -half.y, y: half.x } * across
    2 * holes.count(hole => (hole - center).length() <= reach + 1e-9) >= holes.size
  }))
}

// Lists all of the points, or some, `count` more times. That's at once, or after all the others.
fn with_repeats(edit rng: Rng, points: [Point], count: Size, spread: F64) -> List<Point> {
  (share, is_at_once) = (if rng.chance(0.5) { 1.0 } else { 0.3 }, rng.chance(0.5))
  var listed = List<Point>(), later = List<Point>()
  for point in points {
    listed.push(point)
    if not rng.chance(share) { continue }

    repeats = List.filled_by(count, _ => point + in_disc(edit rng, spread))
    if is_at_once { listed.extend(repeats) } else { later.extend(repeats) }
  }

  listed + later
}
