// Random points that are scattered, or keep to one shape. rows.stet has sets with several rows.

import math { tau }
import pointmatch { Point }
import random { Rng }
import /core/transform { Circle }
import ./points { at, direction, in_square, scatter }

pub type Shape = even | clustered | row | strip | ring | arc

// `side` is the size of the square, the ring's radius, or the length of the rest. Each point is
// seen `sightings` times, anywhere in a square of size `blur`. `others` more lie all around those.
pub data Field {
  shape: Shape = :even,
  count: Size,
  side: F64,
  sightings: Size = 1,
  blur: F64 = 0.0,
  others: Size = 0,
}

pub fn Field.draw(self, edit rng: Rng) -> List<Point> {
  points = @sight(edit rng)
  if @others == 0 { return points }

  Circle { center, radius } = Circle.around(points)
  around = scatter(edit rng, @others, 2.0).map(point => center + (point - 1.0) * radius)
  turn = direction(tau * rng.float())
  (points + around).map(point => point.rotate(turn))
}

fn Field.sight(self, edit rng: Rng) -> List<Point> {
  points = @lay_out(edit rng).repeat(@sightings)
  if @blur == 0.0 { return points }
  points.map(point => point + in_square(edit rng, @blur))
}

fn Field.lay_out(self, edit rng: Rng) -> List<Point> {
  match @shape {
    :even => scatter(edit rng, @count, @side)
    :clustered => scatter(edit rng, @count / 10, @side).flat_map(corner => {
      scatter(edit rng, 10, 0.1 * @side).map(point => corner + point)
    })
    :row => List.filled_by(@count, _ => Point { x: @side * rng.float(), y: 0.0 })
    :strip => List.filled_by(@count, _ => at(@side * rng.float(), @side / 250.0 * rng.float()))
    :ring => List.filled_by(@count, _ => direction(tau * rng.float()) * @side)
    :arc => List.filled_by(@count, _ => direction(0.2 * rng.float()) * (5.0 * @side))
  }
}
