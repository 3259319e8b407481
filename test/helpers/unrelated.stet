// Counts how often unrelated points match, and holds that against what README.md says.

import math { tau }
import pointmatch { Index, Options, Point, ScaleRange }
import random { Rng }
import /core/transform { Circle }
import ./points { direction, in_square, scatter }

pub type Layout = even | clustered | row | ring | arc

// `side` is the size of the square, the row's or arc's length or the ring's radius. Each point is
// seen `sightings` times, anywhere in a square of size `blur`. `others` more lie all around those.
pub data Field {
  layout: Layout = :even,
  count: Size,
  side: F64,
  sightings: Size = 1,
  blur: F64 = 0.0,
  others: Size = 0,
}

pub data WrongRate { significance: Int, matched: Int, searches: Int }

// Fails if searches match at over four times the rate that a significance stands for. Unless it
// `may_be_wary`, it also fails at under a tenth of that, since a wary estimate drops real matches.
pub fn check_luck(
  reference: Field,
  observed: Field,
  searches: Size,
  allow_mirror: Bool = false,
  may_be_wary: Bool = false,
  scales: ScaleRange? = none,
) {
  options = Options { tolerance: 1.0, min_significance: 1.0, allow_mirror, scales }
  var rng = random.new(1), index = Index(), significances = List<F64>()
  for search in 0..searches {
    // A large reference is slow to index, and has enough variety to be used again.
    if search % reference.count.ceil_div(100) == 0 {
      index = Index()
      _ = index.add("unrelated", reference.draw(edit rng))
    }

    matches = index.find(observed.draw(edit rng), options)
    if matches.map(found => found.significance).max() is some(best) { significances.push(best) }
  }

  Console.print("{observed} against {reference}:")
  if scales is some(range) {
    Console.print("  at scales from {range.lowest} to {range.highest},")
  }

  for significance in 1..=3 {
    matched = significances.count(best => best >= F64(significance))
    Console.print("  {matched} of {searches} searches matched at significance {significance}")

    // Only at 1 are there enough matches to tell a low rate from none.
    expected = F64(searches) / F64(10).powi(significance)
    is_wary = significance == 1 and F64(matched) < 0.1 * expected
    if F64(matched) > 4.0 * expected or (is_wary and not may_be_wary) {
      fail WrongRate { significance, matched, searches }
    }
  }
}

fn Field.draw(self, edit rng: Rng) -> List<Point> {
  points = @sight(edit rng)
  if @others == 0 { return points }

  Circle { center, radius } = Circle.around(points)
  around = scatter(edit rng, @others, 2.0).map(point => center + (point - 1.0) * radius)
  turn = direction(tau * rng.float())
  (points + around).map(point => point.rotate(turn))
}

fn Field.sight(self, edit rng: Rng) -> List<Point> {
  points = @lay_out(edit rng).repeat(@sightings)
  if @blur == 0.0 { return points }
  points.map(point => point + in_square(edit rng, @blur))
}

fn Field.lay_out(self, edit rng: Rng) -> List<Point> {
  match @layout {
    :even => scatter(edit rng, @count, @side)
    :clustered => scatter(edit rng, @count / 10, @side).flat_map(corner => {
      scatter(edit rng, 10, 0.1 * @side).map(point => corner + point)
    })
    :row => List.filled_by(@count, _ => Point { x: @side * rng.float(), y: 0.0 })
    :ring => List.filled_by(@count, _ => direction(tau * rng.float()) * @side)
    :arc => List.filled_by(@count, _ => direction(0.2 * rng.float()) * (5.0 * @side))
  }
}
