// A search that's held to a range of scales.

import pointmatch { Index, Options, Point, Problem, Transform }
import ./samples { at, between, find, moved, only }

const bracket = [at(0.0, 0.0), at(40.0, 0.0), at(55.0, 20.0), at(30.0, 45.0), at(5.0, 30.0)]
const exactly_one = between(1.0, 1.0)

fn times(points: [Point], factor: F64) -> List<Point> { points.map(point => point * factor) }

test "a slightly oversize part is found at the range's end, and its errors show it" {
  (options, scale, share) = each(
    (exactly_one, 1.0, 1.0),
    (between(0.99, 1.001), 1.001, 0.5),
    (between(0.99, 1.01), 1.002, 0.0),
    (between(1.003, 2.0), 1.003, -0.5),
  )

  placement = only(find(bracket, times(bracket, 1.002), options)).placement
  expect placement.transform.scale().is_near(scale, 1e-12)
  expect placement.transform.angle().abs() < 1e-12
  expect (placement.transform.shift - at(0.052, 0.038) * share).length() < 1e-12
  expect placement.pairs.size == 5
  for i, error in [0.0644, 0.0472, 0.058, 0.0526, 0.0474] {
    expect (placement.pairs[i].error - error * share.abs()).abs() <= 5e-5 * share.abs() + 1e-12
  }
}

test "a part that can't be brought within the tolerance isn't found" {
  expect find(bracket, times(bracket, each(0.98, 1.02)), exactly_one).is_empty()
}

test "a range is kept at any size" {
  (scale, unit) = each((1e-60, 1e-55), (1e-60, 1e-2), (1e60, 1e-55), (1e60, 1e55), (1.0, 1e-55))
  observed = moved(bracket, Transform(unit * each(0.999, 1.0, 1.001), 2.0, at(0.0, 0.0)))
  found = only(find(times(bracket, unit / scale), observed, between(scale, scale, 0.1 * unit)))
  expect found.placement.pairs.size == 5
  expect (found.placement.transform.scale() / scale - 1.0).abs() <= 1e-12
}

test "a bad range is refused, after the other options and before the points" {
  (lowest, highest) = each(
    (2.0, 1.0),
    (0.0, 1.0),
    (-1.0, 1.0),
    (1.0, F64.infinity()),
    (F64.nan(), 1.0),
    (1.0, F64.nan()),
    (9e-61, 1.0),
    (1.0, 1.1e60),
  )

  bad = between(lowest, highest)
  expect find(bracket, bracket, bad) fails :bad_scales
  expect Index().find(bracket, bad) fails :bad_scales
  expect Index().find([at(F64.nan(), 0.0)], bad) fails :bad_scales
  expect Index().find(bracket, Options { ..bad, tolerance: 0.0 }) fails :bad_tolerance
  expect Index()
    .find(bracket, Options { ..bad, min_significance: F64.nan() }) fails :bad_significance
  expect Index().find(bracket, Options { ..bad, alternative_share: 2.0 }) fails :bad_share
}

expect "{Problem.bad_scales}"
  == "each end of scales has to be a number from 1e-60 to 1e+60, and the lowest can't be over the highest"
