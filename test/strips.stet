// On a repeating strip of any length, with any holes hidden, each match warns of every other step
// along it that fits about as well.

import math { tau }
import pointmatch { Index, Match, Options, Placement, Point, ScaleRange, Transform }
import random
import ./helpers/points { in_square }
import ./helpers/searches { placements_of }

data NotFound { seed: Int }
data NoWarning { seed: Int, steps: Int }

// A lesser match's rivals could pass for luck.
const fewest_checked = 8

fn main() {
  for seed in 0..400 { check_strip(seed) }
}

// Holes are numbered along the strip, with three to a step.
fn hole(number: Int) -> Point {
  (x, y) = [(0.0, 0.0), (7.0, 2.0), (3.0, 11.0)][number % 3]
  Point { x: x + 20.0 * F64(number / 3), y }
}

fn check_strip(seed: Int) {
  var rng = random.new(seed), index = Index()
  length = rng.between(3, 16)
  _ = index.add("strip", List.filled_by(3 * length, hole))

  // Some stretches have more hidden than others.
  var seen = List<Int>(), hidden = 0.0
  for number in 0..3 * rng.between(length, 3 * length) {
    if rng.chance(0.03) { hidden = [0.0, 0.1, 0.3][rng.below(3)] }
    if not rng.chance(hidden) { seen.push(number) }
  }

  camera = Transform(1.0, tau * rng.float(), Point.zero())
  observed = seen.map(number => { camera.apply(hole(number)) + in_square(edit rng, 0.05) })

  scales = if rng.chance(0.5) { some(ScaleRange { lowest: 1.0, highest: 1.0 }) } else { none }
  matches = index.find(observed, Options { tolerance: 0.1, scales })
  if matches.is_empty() and seen.size >= 3 * length { fail NotFound { seed } }

  for found in matches.filter(found => found.placement.pairs.size >= fewest_checked) {
    for steps in -length..3 * length {
      if not heeds(found, seen, 3 * steps, 3 * length) { fail NoWarning { seed, steps } }
    }
  }
}

// Whether the match has any warning that it should of the reference's holes, moved on by `offset`.
fn heeds(found: Match, seen: [Int], offset: Int, hole_count: Int) -> Bool {
  size = found.placement.pairs.size
  count = seen.count(number => 0 <= number - offset < hole_count)
  shared = found.placement.pairs.count(pair => 0 <= seen[pair.observed] - offset < hole_count)
  if 10 * count < 9 * size or 2 * shared < size { return true }
  if count > size { return found.is_ambiguous() }

  placements_of(found).any(placement => is_moved_on(placement, seen, offset))
}

fn is_moved_on(placement: Placement, seen: [Int], offset: Int) -> Bool {
  placement.pairs.all(pair => seen[pair.observed] == pair.reference + offset)
}
