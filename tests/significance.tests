// The significance of a view of six points, in each kind of layout that luck is judged by.

import pointmatch { Options, Point }
import /test/helpers/drawn { draw, draw_with_rows, photograph }
import /test/helpers/points { at, direction }
import /test/helpers/rows { Plan }
import /test/helpers/searches { exactly_one, find }
import ./fixtures { only }

const options = [Options { tolerance: 0.1 }, exactly_one]

fn dealt(plan: Plan) -> List<Point> {
  var state = 1
  plan.deal(edit state, 30)
}

fn expect_significance(reference: [Point], with_no_range: F64, at_exact_scale: F64) {
  for number, expected in [with_no_range, at_exact_scale] {
    found = only(find(reference, photograph(reference[..6], 37), options[number]))
    expect found.placement.pairs.size == 6 and (found.significance - expected).abs() <= 0.002
  }
}

test "six scattered points count for most" { expect_significance(draw(1, 30), 22.869, 25.268) }

test "six of a row among other points count for far less" {
  expect_significance(draw_with_rows(1, 30, 20).0, 5.185, 8.548)
}

test "six of a set that's all one row could be luck" {
  row = dealt(:one).map(marker => at(marker.x, 0.0))
  expect find(row, photograph(row[..6], 37), options[each(0, 1)]).is_empty()
}

test "six on rows that cross gain nothing from a known scale" {
  expect_significance(dealt(:cross), 5.568, 5.499)
}

test "nor do six on two rails" { expect_significance(dealt(:rails), 4.409, 4.360) }

test "nor do six on a ring" {
  circle = dealt(:one).map(marker => direction((3.6 * marker.x).to_radians()) * 50.0)
  expect_significance(circle, 7.336, 6.597)
}
