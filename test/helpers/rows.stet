// Sets with up to four rows, which cross, meet or run side by side.

import math { pi }
import pointmatch { Point }
import random { Rng }
import ./drawn { step }
import ./points { direction, in_square, scatter }

pub type Plan =
  | one
  | cross
  | corner
  | rails
  | three_rails
  | ladder
  | edges
  | triangle
  | star
  | any_four

// A set has `count` points on rows that are 1,000 long and `width` wide, and `others` around them.
pub data Rows {
  plan: Plan,
  count: Size,
  others: Size = 0,
  width: F64 = 0.0,
  is_whole: Bool = false,
}

type Line { from: Point, to: Point }

fn line(x0: F64, y0: F64, x1: F64, y1: F64) -> Line {
  Line { from: Point { x: x0, y: y0 }, to: Point { x: x1, y: y1 } }
}

fn across(y: F64) -> Line { line(0.0, y, 1000.0, y) }
fn down(x: F64) -> Line { line(x, 0.0, x, 1000.0) }

fn through(middle: Point, angle: F64) -> Line {
  half = direction(angle) * 500.0
  Line { from: middle - half, to: middle + half }
}

fn Plan.lines(self, edit rng: Rng) -> List<Line> {
  match self {
    :one => [across(500.0)]
    :cross => [across(500.0), down(500.0)]
    :corner => [across(0.0), down(0.0)]
    :rails => [across(0.0), across(400.0)]
    :three_rails => [across(0.0), across(30.0), across(300.0)]
    :ladder => [across(0.0), across(200.0), across(400.0), across(600.0)]
    :edges => [across(0.0), down(0.0), across(1000.0), down(1000.0)]
    :triangle => [across(0.0), line(0.0, 0.0, 500.0, 866.0), line(1000.0, 0.0, 500.0, 866.0)]
    :star => List.filled_by(4, at => through(Point { x: 500.0, y: 500.0 }, pi * F64(at) / 4.0))
    :any_four =>
      List.filled_by(4, _ => through(in_square(edit rng, 300.0) + 350.0, pi * rng.float()))
  }
}

pub fn Rows.draw(self, edit rng: Rng, lines_seed: Int) -> List<Point> {
  var lines_rng = random.new(lines_seed)
  lines = @plan.lines(edit lines_rng)
  on_rows = List.filled_by(@count, _ => {
    Line { from, to } = lines[rng.below(lines.size)]
    from + (to - from) * rng.float() + in_square(edit rng, @width)
  })

  points = on_rows + scatter(edit rng, @others, 1000.0)
  if @is_whole {
    points.map(point => Point { x: point.x.round(), y: point.y.round() })
  } else {
    points
  }
}

// Deals markers to each of the plan's rows in turn, at a tenth of its size, from the generator in
// drawn.stet.
pub fn Plan.deal(self, edit state: Int, count: Size) -> List<Point> {
  var rng = random.new(0)
  lines = @lines(edit rng)
  List.filled_by(count, number => {
    Line { from, to } = lines[number % lines.size]
    from / 10.0 + (to - from) / (to - from).length() * (step(edit state, 100_000) / 1000.0)
  })
}
