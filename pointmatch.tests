import random
import ./test/helpers/points { at, bracket, jitter, moved }
import ./test/helpers/searches { find, ids }
import ./tests/fixtures { only }

const six_holes = bracket.list() + [at(22.0, 14.0)]

const hinge = [at(0.0, 0.0), at(70.0, 5.0), at(12.0, 18.0), at(45.0, 31.0), at(80.0, 60.0)]
const view = Transform(2.5, 1.0, at(300.0, -40.0))
const usual = Options { tolerance: 0.5 }

test "the right reference is found, despite a missing point and clutter" {
  var index = Index()
  expect index.add("hinge", hinge) == 0 and index.add("bracket", six_holes) == 1
  expect index.size() == 2 and index.points(1) == six_holes

  found = only(index.find([at(310.0, 20.0), at(250.0, 90.0)] + moved(six_holes[1..], view), usual))
  expect found.reference == 1 and found.name == "bracket"
  expect ids(found.placement.pairs) == [(1, 2), (2, 3), (3, 4), (4, 5), (5, 6)]
  expect found.placement.transform.scale().is_near(2.5, 1e-9)
  expect found.placement.transform.angle().is_near(1.0, 1e-9)
  expect found.placement.max_error() < 1e-9
}

test "a mirror image matches only when that's allowed" {
  mirrored = moved(six_holes, Transform { ..view, is_mirrored: true })
  either_way = Options { ..usual, allow_mirror: true }
  expect find(six_holes, mirrored, usual).is_empty()
  expect only(find(six_holes, mirrored, either_way)).placement.transform.is_mirrored
  expect not only(find(six_holes, six_holes, either_way)).placement.transform.is_mirrored
}

test "a match needs min_pairs pairs" {
  min_pairs = each(3..=7)
  count = each(0..=6)
  matches = find(six_holes, moved(six_holes[..count], view), Options { ..usual, min_pairs })
  expect matches.size == if count >= min_pairs { 1 } else { 0 }
}

test "coincident points don't make up the numbers" {
  gap = each(0.0, 0.01, 0.9)
  doubled = six_holes[..3].flat_map(point => [point, point + at(gap, 0.0)])
  credulous = Options { ..usual, min_significance: -F64.infinity() }
  expect find(doubled, doubled, credulous).is_empty()
  expect not find(doubled, doubled, Options { ..credulous, min_pairs: 3 }).is_empty()
}

test "a reference isn't shrunk onto a speck" {
  speck = moved(six_holes, Transform(each(0.0, 0.001, 0.015), 1.0, at(5.0, 5.0)))
  expect find(six_holes, speck, Options { ..usual, min_significance: -F64.infinity() }).is_empty()
}

test "of many sightings of a point, one is paired" {
  sightings = moved(six_holes, view)
    .flat_map(point => { List.filled_by(20, i => point + at(0.001 * F64(i), 0.0)) })

  pairs = only(find(six_holes, sightings, usual)).placement.pairs
  expect pairs.size == 6 and pairs.all(pair => pair.reference == pair.observed / 20)
}

test "noisy repeats of each point, in either set, give one match and no warning" {
  var rng = random.new(each(0..5))
  reference = jitter(edit rng, six_holes.repeat(each(1, 3)), 0.05)
  observed = jitter(edit rng, moved(six_holes, view).repeat(each(1, 5)), 0.3)
  expect not only(find(reference, observed, usual)).is_ambiguous()
}

test "a crowded spot in both sets doesn't discredit the rest" {
  var rng = random.new(1)
  crowd = List.filled(30, at(40.0, 30.0))
  reference = six_holes + jitter(edit rng, crowd, 0.05)
  observed = moved(six_holes + jitter(edit rng, crowd, 0.05), view)
  pairs = only(find(reference, observed, usual)).placement.pairs
  expect ids(pairs[..6]) == [(0, 0), (1, 1), (2, 2), (3, 3), (4, 4), (5, 5)]
}

test "of exact copies of a point, the first is paired" {
  found = only(find(six_holes.repeat(20), moved(six_holes, view).repeat(20), usual))
  expect ids(found.placement.pairs) == [(0, 0), (1, 1), (2, 2), (3, 3), (4, 4), (5, 5)]
}

test "units and origins don't matter" {
  reference = moved(
    six_holes,
    each(
      Transform(1e-55, 0.0, at(0.0, 0.0)),
      Transform(1e55, 0.0, at(0.0, 0.0)),
      Transform(1.0, 0.0, at(500_000.0, 6_000_000.0)),
    ),
  )

  unit = each(1e-55, 1.0, 1e55)
  observed = moved(six_holes, Transform(unit, 2.0, at(0.0, 0.0)))
  expect only(find(reference, observed, Options { tolerance: 1e-4 * unit })).placement.pairs.size
    == 6
}

test "a tolerance that's finer than rounding still finds an exact copy" {
  corner = [at(0.0, 0.0), at(1.0, 0.0), at(0.0, 3.0)]
  observed = corner.map(point => point * 10_000.0)
  expect find(corner, observed, Options { tolerance: 1e-12, min_pairs: 3 }).size == 1
}

test "bad points are refused, and change nothing" {
  bad = each(F64.nan(), F64.infinity(), -1e61)
  points = six_holes + [each(at(bad, 0.0), at(0.0, bad))]
  var index = Index()
  expect index.add("bad", points) fails :bad_point(6)
  expect index.add("short", six_holes[..2].repeat(3)) fails :too_few_points
  expect index.find(points, usual) fails :bad_point(6)
  expect index.size() == 0 and index.find(six_holes, usual).is_empty()
}

test "input at the very limits is accepted" {
  var index = Index()
  expect index.add("vast", [at(-1e60, -1e60), at(1e60, 0.0), at(0.0, 1e60)]) == 0
  expect index.add("minute", [at(0.0, 0.0), at(1e-200, 0.0), at(0.0, 1e-200)]) == 1

  options = Options { tolerance: each(1e-60, 1e60), alternative_share: each(0.0, 1.0) }
  expect index.find(index.points(each(0, 1)), options) succeeds
  expect index.find([], options).is_empty()
}

test "bad options are refused" {
  for tolerance in [0.0, -1.0, F64.nan(), F64.infinity()] {
    expect find(six_holes, six_holes, Options { tolerance }) fails :bad_tolerance
  }

  for alternative_share in [-0.1, 1.1, F64.nan()] {
    expect find(six_holes, six_holes, Options { ..usual, alternative_share }) fails :bad_share
  }

  expect find(six_holes, six_holes, Options {
    ..usual,
    min_significance: F64.nan(),
  }) fails :bad_significance
}

fn refusal(reference: [Point], options: Options) -> Text {
  _ = find(reference, six_holes, options) catch problem { return "{problem}" }
  "nothing was refused"
}

test "a refusal says what's wrong" {
  expect refusal([at(0.0, 0.0), at(1.0, 0.0), at(1.0, 0.0)], usual)
    == "a reference needs at least 3 different points"
  expect refusal([at(0.0, 0.0), at(1.0, 0.0), at(F64.nan(), 0.0)], usual)
    == "point 2 has a coordinate that isn't a number within 1e+60 of 0"
  expect refusal(six_holes, Options { tolerance: 0.0 }) == "tolerance has to be from 1e-60 to 1e+60"
  expect refusal(six_holes, Options { ..usual, alternative_share: 2.0 })
    == "alternative_share has to be from 0 to 1"
}
