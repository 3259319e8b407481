// At a known scale, a pattern's points needn't be neighbors. test/far_apart.stet has larger sets.

import pointmatch { Index, Options, Transform }
import random
import /core/transform { Circle }
import /test/helpers/drawn { draw, draw_survey }
import /test/helpers/points { at, jitter, moved, ring, scatter }
import /test/helpers/searches { between, exactly_one, find, ids }
import ./fixtures { only }

const first_six: List<(Size, Size)> = [(0, 0), (1, 1), (2, 2), (3, 3), (4, 4), (5, 5)]
const view = Transform(3.0, 1.0, at(300.0, -40.0))

test "six marks of 200 are found if the range is at most 1% wide" {
  var rng = random.new(each(0..5))
  marks = scatter(edit rng, 200, 1000.0)
  six = moved(marks[..6], view)
  options = each(between(3.0, 3.0, 2.0), between(3.0, 3.03, 2.0), between(3.0 / 1.01, 3.0, 2.0))
  expect ids(only(find(marks, jitter(edit rng, six, 1.0), options)).placement.pairs) == first_six

  all = jitter(edit rng, moved(marks, view), 1.0)
  expect ids(only(find(marks[..6], all, options)).placement.pairs) == first_six
}

test "a second place gets its warning, and a mirror image matches only when that's allowed" {
  (marks, observed) = draw_survey(1)
  var index = Index()
  _ = index.add("twice", marks + marks.map(mark => mark + at(5000.0, 0.0)))
  is_mirrored = each(false, true)
  seen = observed.map(point => at(if is_mirrored { -point.x } else { point.x }, point.y))
  if is_mirrored { expect index.find(seen, exactly_one).is_empty() }

  found = only(index.find(seen, Options { ..exactly_one, allow_mirror: is_mirrored }))
  expect found.alternatives.map(other => other.symmetry) == [:shifted]
  for placement in [found.placement, found.alternatives[0].placement] {
    expect placement.pairs.size == 6 and placement.transform.is_mirrored == is_mirrored
  }
}

test "a symmetric pattern gets all its warnings, even if most of the view is strays" {
  var rng = random.new(1)
  hexagon = ring(6, 400.0).map(corner => corner + at(500.0, 500.0))
  observed = moved(hexagon + scatter(edit rng, each(0, 14), 1000.0), view)
  found = only(find(hexagon + scatter(edit rng, 300, 1000.0), observed, between(3.0, 3.0)))
  expect found.alternatives.map(other => other.symmetry) == [:rotated; 5]
}

test "each reference of an index is searched" {
  var rng = random.new(1), index = Index()
  for _ in 0..4 { _ = index.add("site", scatter(edit rng, 150, 1000.0)) }
  observed = moved(index.points(3)[..7] + index.points(0)[..6] + index.points(2)[..5], view)
  matches = index.find(jitter(edit rng, observed, 0.05), between(3.0, 3.0))
  expect matches.map(found => (found.reference, found.placement.pairs.size))
    == [(3, 7), (0, 6), (2, 5)]
}

test "far apart marks are looked for only while the whole index has at most 2,000 points" {
  marks = draw(1, 2100)
  var index = Index()
  _ = index.add("first", marks[..1000])
  _ = index.add("second", marks[1000..2000])
  expect only(index.find(marks[..8], exactly_one)).placement.pairs.size == 8

  _ = index.add("third", marks[2000..])
  expect index.find(marks[..8], exactly_one).is_empty()
}

test "a speck that's listed before a mark, and coincides with it, doesn't hide it" {
  var rng = random.new(each(0..10))
  marks = scatter(edit rng, 200, 1000.0)
  speck = jitter(edit rng, [marks[each(0..4)]], 0.2)
  expect only(find(speck + marks, marks[..4], exactly_one)).placement.pairs.size == 4
  expect only(find(marks[..4], speck + marks, exactly_one)).placement.pairs.size == 4
}

test "noisy marks along a row or a ring are found among scattered points" {
  var rng = random.new(each(0..3))
  marks = each(
    ring(7, 400.0).map(hole => hole + at(500.0, 500.0)),
    scatter(edit rng, 7, 1000.0).map(mark => at(mark.x, 500.0)),
  )

  (few, many) = (marks + scatter(edit rng, 7, 1000.0), marks + scatter(edit rng, 400, 1000.0))
  for (reference, observed) in [(few, many), (many, few)] {
    seen = jitter(edit rng, moved(observed, view), 1.0)
    expect only(find(reference, seen, between(2.99, 3.01, 1.5))).placement.pairs.size == 7
  }
}

test "far apart marks that are slightly oversize are found at the range's end" {
  var rng = random.new(each(0..5))
  marks = scatter(edit rng, 200, 1000.0)
  factor = 1.0 + each(-0.099, 0.099) / Circle.around(marks[..6]).radius
  placement = only(find(marks, marks[..6].map(mark => mark * factor), exactly_one)).placement
  expect ids(placement.pairs) == first_six and placement.max_error().is_near(0.099, 1e-9)
}
