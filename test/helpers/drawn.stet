// Points from a generator that's simple enough to repeat in any language, as bug reports do.

import pointmatch { Point, Transform }

// Whole coordinates under `side`.
pub fn draw(seed: Int, count: Size, side: Int = 1000) -> List<Point> {
  var state = seed
  List.filled_by(count, _ => Point { x: step(edit state, side), y: step(edit state, side) })
}

pub fn step(edit state: Int, limit: Int) -> F64 {
  state = state * 48_271 % 2_147_483_647
  F64(state % limit)
}

// Turns the points counterclockwise, and rounds them to one decimal place.
pub fn photograph(points: [Point], degrees: Int) -> List<Point> {
  camera = Transform(1.0, F64(degrees).to_radians(), Point.zero())
  points.map(point => {
    Point { x, y } = camera.apply(point)
    Point { x: x.round_to(1), y: y.round_to(1) }
  })
}

pub fn turned(points: [Point]) -> List<Point> {
  points.map(point => Point { x: 0.6 * point.x - 0.8 * point.y, y: 0.8 * point.x + 0.6 * point.y })
}

// Holes in a square of this side, to three decimal places.
pub fn plate(number: Int, count: Size = 1000, side: Int = 300) -> List<Point> {
  draw(number, count, 1000 * side).map(hole => hole / 1000.0)
}

// A board with two groups of 20 holes, which are `gap` apart.
pub fn two_groups(gap: F64) -> List<Point> {
  var groups = List<List<Point>>(), holes = List<Point>()
  for point in draw(1, 100, 10) {
    holes.push_unique(point)
    if holes.size == 20 { groups.push(replace(edit holes, [])) }
  }

  groups[0] + groups[1].map(hole => hole + Point { x: gap, y: 0.0 })
}

// A thousand marks, and a view of the first six with two strays.
pub fn draw_survey(seed: Int) -> (List<Point>, List<Point>) {
  points = draw(seed, 1002)
  (points[..1000].list(), turned(points[..6] + points[1000..]))
}

// Two unrelated sets of `count` points, each with its first `in_row` on one line.
pub fn draw_with_rows(seed: Int, count: Size, in_row: Size) -> (List<Point>, List<Point>) {
  var points = draw(seed, 2 * count)
  for at, edit point in points {
    if at % count < in_row { point.y = 500.0 }
  }

  (points[..count].list(), points[count..].list())
}
