// Close specks of any number, shape and spacing cost little more than scattered ones.

import math { tau }
import pointmatch { Point, ScaleRange }
import random { Rng }
import ./helpers/points { direction, in_square }
import ./helpers/sky { Sky }

fn main() {
  var rng = random.new(1)
  for sky in [Sky(10_000, 10_000), Sky(62_500, 25_000)] {
    for count in [10, 30, 100] {
      for spacing in [1.0, 2.5, 5.0, 12.0] {
        scales = if rng.chance(0.5) { some(ScaleRange { lowest: 1.0, highest: 1.0 }) } else { none }
        sky.check("a streak of {count}, {spacing} apart", streak(edit rng, count, spacing), scales)
        sky.check("a clump of {count}, {spacing} apart", clump(edit rng, count, spacing), scales)
      }
    }
  }
}

// One that's too long for the view is folded into several.
fn streak(edit rng: Rng, count: Size, spacing: F64) -> List<Point> {
  heading = direction(tau * rng.float())
  List.filled_by(count, at => {
    along = (F64(at) + 0.3 * rng.float()) * spacing
    offset = Point { x: along % 400.0 - 200.0, y: 60.0 * (along / 400.0).floor() + rng.float() }
    offset.rotate(heading) + 300.0
  })
}

fn clump(edit rng: Rng, count: Size, spacing: F64) -> List<Point> {
  corner = in_square(edit rng, 480.0)
  side = spacing * F64(count).sqrt()
  List.filled_by(count, _ => corner + in_square(edit rng, side))
}
