// More measurements of a part's holes change no verdict on its size.

import pointmatch { Point }
import /test/drawn { draw }
import ./samples { at, between, find }

const exactly_one = between(1.0, 1.0)

fn plate(number: Int, count: Size) -> List<Point> {
  draw(number, count, 100_000).map(hole => hole / 1000.0)
}

fn thrice(points: [Point]) -> List<Point> {
  [at(0.0, 0.0), at(0.03, 0.0), at(0.0, 0.03)].flat_map(shift => points.map(point => point + shift))
}

fn expect_still_refused(holes: [Point], factor: F64) {
  seen = holes.map(hole => hole * factor)
  expect find(holes, seen, exactly_one).is_empty()
  expect find(holes, thrice(seen), exactly_one).is_empty()
  expect find(thrice(holes), seen, exactly_one).is_empty()
}

test "the best of each hole's measurements don't add up to half of an oversize part" {
  expect_still_refused(plate(each(22, 354), 20), 1.005)
}

test "nor do they pass a few close holes off as the right size, with a distant speck or without" {
  expect_still_refused(plate(each(48, 136, 160, 414), 20), 1.005)
}

test "nor do they if no other patch of the part fits" {
  expect_still_refused(plate(each(102, 293, 430, 452), 100), 1.02)
}
