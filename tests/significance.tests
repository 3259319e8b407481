// The significance of a view of six points, in each kind of layout that luck is judged by.

import pointmatch { Options, Point }
import /test/helpers/drawn { draw, draw_with_rows, photograph, step }
import /test/helpers/points { at, direction }
import /test/helpers/searches { exactly_one, find }
import ./fixtures { only }

const options = [Options { tolerance: 0.1 }, exactly_one]

// Thirty points, which `place` makes from their numbers and a length under 100.
fn laid_out(place: fn(Int, F64) -> Point) -> List<Point> {
  var state = 1
  List.filled_by(30, number => place(number, step(edit state, 100_000) / 1000.0))
}

fn expect_significance(reference: [Point], with_no_range: F64, at_exact_scale: F64) {
  for number, expected in [with_no_range, at_exact_scale] {
    found = only(find(reference, photograph(reference[..6], 37), options[number]))
    expect found.placement.pairs.size == 6 and (found.significance - expected).abs() <= 0.002
  }
}

test "six scattered points count for most" { expect_significance(draw(1, 30), 22.869, 25.268) }

test "six of a row among other points count for far less" {
  expect_significance(draw_with_rows(1, 30, 20).0, 5.185, 8.548)
}

test "six of a set that's all one row could be luck" {
  row = laid_out((_, along) => at(along, 0.0))
  expect find(row, photograph(row[..6], 37), options[each(0, 1)]).is_empty()
}

test "six on rows that cross gain nothing from a known scale" {
  cross = laid_out((number, along) => {
    if number % 2 == 0 { at(along, 50.0) } else { at(50.0, along) }
  })

  expect_significance(cross, 5.568, 5.499)
}

test "nor do six on two rails" {
  expect_significance(laid_out((number, along) => at(along, 40.0 * F64(number % 2))), 4.409, 4.360)
}

test "nor do six on a ring" {
  ring = laid_out((_, along) => direction((3.6 * along).to_radians()) * 50.0)
  expect_significance(ring, 7.336, 6.597)
}
