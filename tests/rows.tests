// Sets that have a row among other points.

import math { tau }
import pointmatch { Options, Point, Transform }
import random
import /test/helpers/drawn { draw, draw_with_rows }
import /test/helpers/points { at, jitter, moved, scatter }
import /test/helpers/searches { find }
import ./fixtures { only }

const usual = Options { tolerance: 1.0 }

expect draw(1, 2) == [at(271.0, 794.0), at(886.0, 637.0)]

fn seen(point: Point) -> Point { at(100.0 - 2.0 * point.y, 50.0 + 2.0 * point.x) }

test "unrelated sets don't match along their rows" {
  (seed, count, in_row) = each((704, 30, 20), (754, 60, 30))
  (reference, observed) = draw_with_rows(seed, count, in_row)
  expect find(reference, observed, usual).size == 0
}

test "nor do four of their whole numbers, that fit exactly by luck" {
  (reference, observed) = draw_with_rows(701, 30, 20)
  expect find(reference, observed, Options { tolerance: 0.1 }).is_empty()
}

test "a view of two thirds of a set with a row is paired in full" {
  (count, in_row) = each((30, 20), (60, 30))
  (reference, _) = draw_with_rows(each(1..=100), count, in_row)
  var view = List<Point>()
  for id, point in reference {
    if id % 3 != 0 { view.push(seen(point)) }
  }

  different = Set.of(view.map(point => (point.x.bits(), point.y.bits())))
  expect find(reference, view, usual)[0].placement.pairs.size == different.size
}

test "a view of just the row is found" {
  (reference, _) = draw_with_rows(704, 30, 20)
  expect only(find(reference, reference[..20].map(seen), usual)).placement.pairs.size == 19
}

test "a small, noisy view is found, whatever the row's width and direction and its share of the view" {
  var rng = random.new(each(0..10))
  (width, in_row) = (each(0.0, 4.0), each(3, 6, 9, 11, 12))
  row = List.filled_by(20, _ => at(1000.0 * rng.float(), 500.0 + width * rng.float()))
  others = scatter(edit rng, 10, 1000.0)
  camera = Transform(1.0, tau * rng.float(), at(70.0, -30.0))
  view = jitter(edit rng, moved(row[..in_row] + others[..12 - in_row], camera), 0.6)
  expect only(find(row + others, view, usual)).placement.pairs.size == 12
}

test "a run of seven from a crowded row at whole numbers is found, with a speck beside it" {
  row = Set.of(draw(each(1..=10), 100).map(point => point.x.to_int_clamped())).keys().sorted()
  marks = row.map(x => at(F64(x), 0.0))
  view = marks[40..47] + [at(9.3, -200.6)]
  expect only(find(marks, view.map(seen), Options { tolerance: 0.1 })).placement.pairs.size == 7
}
