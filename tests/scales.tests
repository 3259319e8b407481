// A search that's held to a range of scales.

import pointmatch { Index, Options, Problem, Transform }
import random
import /test/helpers/drawn { draw_with_rows, turned }
import /test/helpers/points { at, bracket, grid, jitter, moved, ring, scaled, scatter }
import /test/helpers/searches { between, exactly_one, find, ids }
import ./fixtures { only }

test "a slightly oversize part is found at the range's end, and its errors show it" {
  (options, scale, share) = each(
    (exactly_one, 1.0, 1.0),
    (between(0.99, 1.001), 1.001, 0.5),
    (between(0.99, 1.01), 1.002, 0.0),
    (between(1.003, 2.0), 1.003, -0.5),
  )

  placement = only(find(bracket, scaled(bracket, 1.002), options)).placement
  expect placement.transform.scale().is_near(scale, 1e-12)
  expect placement.transform.angle().abs() < 1e-12
  expect (placement.transform.shift - at(0.052, 0.038) * share).length() < 1e-12
  expect placement.pairs.size == 5
  for i, error in [0.0644, 0.0472, 0.058, 0.0526, 0.0474] {
    expect (placement.pairs[i].error - error * share.abs()).abs() <= 5e-5 * share.abs() + 1e-12
  }
}

test "a part that can't be brought within the tolerance isn't found" {
  expect find(bracket, scaled(bracket, each(0.98, 1.02)), exactly_one).is_empty()
}

test "an oversize plate matches once if half of its holes fit, and otherwise not at all" {
  var rng = random.new(each(0..5))
  holes = scatter(edit rng, 300, 200.0)
  expect 150 <= only(find(holes, scaled(holes, 1.0011), exactly_one)).placement.pairs.size < 300
  for factor in [0.997, 1.002, 1.005, 1.02] {
    expect find(holes, scaled(holes, factor), exactly_one).is_empty()
  }
}

test "the patches of an oversize plate take no points from a match of the right size" {
  var rng = random.new(each(0..5))
  holes = each(scatter(edit rng, 150, 140.0), grid(12, 12))
  middle = holes.sorted_by(hole => (hole - at(61.0, 62.0)).length())[..8].list()
  reference = middle + scaled(holes, 1.01).map(hole => hole + at(1000.0, 0.0))
  expect find(reference, holes, exactly_one)
    .any(found => { found.placement.pairs.count(pair => pair.reference < 8) == 8 })
}

test "a part of the right size is found, though it fits another scale with many more points" {
  around = ring(12, 400.0)
  found = only(find(bracket.list() + around, bracket.list() + scaled(around, 1.001), exactly_one))
  expect found.placement.pairs.size == 5
}

test "a range is kept at any size" {
  (scale, unit) = each((1e-60, 1e-55), (1e-60, 1e-2), (1e60, 1e-55), (1e60, 1e55), (1.0, 1e-55))
  observed = moved(bracket, Transform(unit * each(0.999, 1.0, 1.001), 2.0, at(0.0, 0.0)))
  found = only(find(scaled(bracket, unit / scale), observed, between(scale, scale, 0.1 * unit)))
  expect found.placement.pairs.size == 5
  expect (found.placement.transform.scale() / scale - 1.0).abs() <= 1e-12
}

test "a flange matches only the sizes that the range allows" {
  var index = Index()
  for radius in [40.0, 50.0, 62.5, 80.0] { _ = index.add("flange", ring(8, radius)) }
  observed = ring(8, 50.0)

  found = only(index.find(observed, between(0.99, 1.01)))
  expect found.reference == 1 and found.placement.pairs.size == 8
  expect found.alternatives.map(other => other.symmetry) == [:rotated; 7]
  expect index.find(observed, between(0.8, 1.0)).map(each => each.reference).sorted() == [1, 2]
  expect index.find(observed, Options { tolerance: 0.1 }).size == 4
}

test "a fuller placement at another scale neither hides a match nor is a warning" {
  seven = bracket.list() + [at(20.0, 15.0), at(47.0, 38.0)]
  reference = bracket.list() + seven.map(point => point * 2.0 + at(500.0, 0.0))
  free = only(find(reference, seven, Options { tolerance: 0.1 })).placement
  expect free.pairs.size == 7 and free.transform.scale().is_near(0.5, 1e-12)

  found = only(find(reference, seven, each(exactly_one, between(0.51, 5.0))))
  expect ids(found.placement.pairs) == [(0, 0), (1, 1), (2, 2), (3, 3), (4, 4)]
  expect found.alternatives.is_empty()
}

test "copies at other scales don't use up the patience, though their shape is closer" {
  var rng = random.new(each(0..5)), index = Index()
  corners = jitter(edit rng, ring(4, 30.0), 3.0)

  // The first is so near the range that each of its sides could pass.
  factor = each(0.995, 0.9, 3.0)
  for _ in 0..20 { _ = index.add("other size", scaled(corners, factor)) }
  _ = index.add("my size", jitter(edit rng, corners, 0.02))
  options = Options { ..between(0.95, 1.0), min_significance: 1.0 }
  expect only(index.find(corners, options)).name == "my size"
}

test "a bad range is refused, after the other options and before the points" {
  (lowest, highest) = each(
    (2.0, 1.0),
    (0.0, 1.0),
    (-1.0, 1.0),
    (1.0, F64.infinity()),
    (F64.nan(), 1.0),
    (1.0, F64.nan()),
    (9e-61, 1.0),
    (1.0, 1.1e60),
  )

  bad = between(lowest, highest)
  expect find(bracket, bracket, bad) fails :bad_scales
  expect Index().find(bracket, bad) fails :bad_scales
  expect Index().find([at(F64.nan(), 0.0)], bad) fails :bad_scales
  expect Index().find(bracket, Options { ..bad, tolerance: 0.0 }) fails :bad_tolerance
  expect Index()
    .find(bracket, Options { ..bad, min_significance: F64.nan() }) fails :bad_significance
  expect Index().find(bracket, Options { ..bad, alternative_share: 2.0 }) fails :bad_share
}

expect "{Problem.bad_scales}"
  == "each end of scales has to be a number from 1e-60 to 1e+60, and the lowest can't be over the highest"

test "the narrower the range, the more the same pairs count for" {
  var rng = random.new(1)
  holes = each(bracket.list(), ring(8, 50.0), grid(2, 2), grid(6, 1), scatter(edit rng, 40, 200.0))
  noisy = jitter(edit rng, holes, each(0.0, 0.05))

  // With a best scale of 1, every range leaves the same errors.
  fitted = only(find(holes, noisy, Options { tolerance: 0.1 })).placement.transform
  observed = scaled(noisy, 1.0 / fitted.scale())
  significance = [
    exactly_one,
    between(0.996, 1.004),
    between(0.9, 1.1),
    between(1e-60, 1e60),
    Options { tolerance: 0.1 },
  ].map(options => only(find(holes, observed, options)).significance)

  expect significance[0] > significance[1] > significance[2] > significance[3]
  expect significance[0] > significance[3] + 1.0 and significance[3] == significance[4]
}

test "at a known scale, each of 400 covers rules out luck" {
  cover = [at(0.0, 0.0), at(30.0, 0.0), at(30.0, 18.0), at(0.0, 18.0)]
  seen = [at(0.04, 0.0), at(30.0, -0.04), at(29.96, 18.0), at(0.0, 18.04)]
  picture = grid(20, 20).flat_map(place => seen.map(hole => hole + place * 6.73))
  expect find(cover, picture, Options { tolerance: 0.1 }).is_empty()

  matches = find(cover, picture, exactly_one)
  expect matches.size == 400
  for found in matches {
    expect found.placement.pairs.size == 4
    expect found.alternatives.map(other => other.symmetry) == [:rotated]
  }
}

test "unrelated rows at whole numbers don't match, though many of their points fit exactly" {
  (reference, observed) = draw_with_rows(each(1..=10), 60, 30)
  expect find(reference, observed, exactly_one).is_empty()
}

test "a real view of a row at whole numbers is found" {
  (reference, _) = draw_with_rows(each(1..=10), 60, 30)
  row = Set.of(reference[..30].map(point => point.x.to_int_clamped())).keys()
  view = each(row.sorted()[..6].list(), row[..9].list()).map(x => at(F64(x), 500.0))
  expect only(find(reference, turned(view), exactly_one)).placement.pairs.size == view.size
  expect find(reference, view, between(1e-60, 1e60))
    == find(reference, view, Options { tolerance: 0.1 })
}
