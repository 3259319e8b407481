// A part that's all there comes back once and rightly paired, however its holes are grouped and
// whichever are repeated.

import math { tau }
import pointmatch { Index, Match, Options, Point, ScaleRange, Transform }
import random { Rng }
import ./helpers/points { direction, in_disc }
import ./helpers/searches { placements_of }

data NotWhole { seeds: List<Int> }

const tolerance = 0.1

// In these, a wrong placement that shares a group with the right one is found first.
const hard_seeds = [551, 560, 573, 721, 750, 1445, 1926, 2429, 2800]

fn main() {
  seeds =
    (List.filled_by(120, seed => Int(seed)) + hard_seeds).filter(seed => not comes_back_whole(seed))
  if not seeds.is_empty() { fail NotWhole { seeds } }
}

fn comes_back_whole(seed: Int) -> Bool {
  var rng = random.new(seed), index = Index()
  holes = draw_part(edit rng)
  repeats = if rng.chance(0.3) { 0.2 } else { 0.0 }
  (drawn, seen) = (listing(edit rng, holes.size, repeats), listing(edit rng, holes.size, repeats))
  _ = index.add("part", drawn.map(hole => holes[hole] + in_disc(edit rng, 0.001)))

  // Noise of up to 0.6 tolerances leaves room for the fit's own error.
  camera = Transform(1.0, tau * rng.float(), Point { x: 70.0, y: -30.0 })
  sightings = holes.map(hole => camera.apply(hole) + in_disc(edit rng, 0.6 * tolerance))
  observed = seen.map(hole => sightings[hole] + in_disc(edit rng, 0.001))
  scales = [none, none, range(1.0, 1.0), range(0.996, 1.004), range(0.5, 2.0)][rng.below(5)]
  [found] = index.find(observed, Options { tolerance, scales }) else return false
  is_whole(found, drawn, seen) and found.coverage == 1.0
}

// A symmetric part's right pairs may be in a warning.
fn is_whole(found: Match, drawn: [Size], seen: [Size]) -> Bool {
  placements_of(found).any(placement => {
    right = placement.pairs.filter(pair => drawn[pair.reference] == seen[pair.observed])
    Set.of(right.map(pair => seen[pair.observed])).size == Set.of(seen).size
  })
}

// From two to four groups, which are from 40 to 100,000 apart. All but the first may be tiny.
fn draw_part(edit rng: Rng) -> List<Point> {
  var holes = draw_group(edit rng, rng.between(8, 40)), corner = Point.zero()
  heading = tau * rng.float()
  for _ in 0..rng.between(1, 3) {
    corner += direction(heading + rng.float()) * (40.0 * F64(2500).pow(rng.float()))
    place = Transform(1.0, tau * F64(rng.below(8)) / 8.0, corner)
    holes.append(draw_group(edit rng, rng.between(1, 40)).map(hole => place.apply(hole)))
  }

  holes
}

// A connector with two rows, or some of a grid's holes, which may be off its pitch.
fn draw_group(edit rng: Rng, count: Size) -> List<Point> {
  pitch = [0.6, 1.0, 1.0][rng.below(3)]
  if rng.chance(0.3) { return List.filled_by(count, at => cell(at, 2) * pitch) }

  var cells = List.filled_by(100, at => cell(at, 10))
  rng.shuffle(edit cells)
  offset = if rng.chance(0.5) { 0.2 } else { 0.0 }
  cells[..count].map(hole => (hole + in_disc(edit rng, offset)) * pitch)
}

fn cell(at: Int, columns: Int) -> Point { Point { x: F64(at % columns), y: F64(at / columns) } }

// The holes' numbers in any order, with this share of them listed two or three times.
fn listing(edit rng: Rng, count: Size, repeats: F64) -> List<Size> {
  var numbers = List<Size>()
  for number in 0..count {
    numbers.grow_by(if rng.chance(repeats) { rng.between(2, 3) } else { 1 }, number)
  }

  rng.shuffle(edit numbers)
  numbers
}

fn range(lowest: F64, highest: F64) -> ScaleRange? { ScaleRange { lowest, highest } }
