// How much of its reference a match covers, and searches that ask for a least coverage.

import pointmatch { Index, Match, Options, Point, Problem, Transform }
import random { Rng }
import /test/helpers/drawn { draw }
import /test/helpers/points { at, bracket, grid, jitter, moved, part, ring }
import /test/helpers/searches { between, exactly_one, find }
import ./fixtures { only }

const usual = Options { tolerance: 0.1 }

fn at_least(min_coverage: F64, options: Options = usual) -> Options {
  Options { ..options, min_coverage }
}

fn coverages(matches: [Match]) -> List<F64> { matches.map(found => found.coverage) }

fn beside(points: [Point], scale: F64 = 1.0) -> List<Point> {
  moved(points, Transform(scale, 0.0, at(200.0, 0.0)))
}

test "a flange of 8 holes is half of one of 16" {
  var index = Index()
  _ = index.add("8", ring(8, 50.0))
  _ = index.add("16", ring(16, 50.0))
  both = index.find(ring(8, 50.0), usual)
  expect both.map(found => found.placement.pairs.size) == [8, 8] and coverages(both) == [1.0, 0.5]
  expect index.find(ring(8, 50.0), at_least(0.5)) == both

  found = only(index.find(ring(8, 50.0), at_least(0.51)))
  expect found == both[0] and found.name == "8" and found.alternatives.size == 7
  expect found.alternatives.all(other => other.symmetry == :rotated)
}

test "a hidden hole lowers the coverage, and clutter doesn't" {
  observed = bracket[..4] + [at(100.0, 100.0), at(-30.0, 70.0)]
  expect only(find(bracket, observed, usual)).coverage == 0.8
  expect find(bracket, observed, at_least(0.8)) == find(bracket, observed, usual)
  expect find(bracket, observed, at_least(0.81)).is_empty()
  expect only(find(bracket, observed + bracket[4..], usual)).coverage == 1.0
}

test "each appearance has its own coverage" {
  observed = bracket.list() + beside(bracket[..4])
  both = find(bracket, observed, usual)
  expect coverages(both) == [1.0, 0.8]
  expect only(find(bracket, observed, at_least(1.0))) == both[0]
}

// Measures each point up to three times, in any order and each time off by up to `hair`.
fn measured_at_random(edit rng: Rng, points: [Point], hair: F64) -> List<Point> {
  var copies = points.flat_map(point => List.filled(rng.between(1, 3), point))
  rng.shuffle(edit copies)
  jitter(edit rng, copies, hair)
}

test "listing holes up to three times, in either set, doesn't change the coverage" (seed: u16) {
  var rng = random.new(seed)
  holes = part(edit rng, rng.between(4, 10))
  seen = rng.between(4, holes.size)
  for hair in [0.0, 1e-5] {
    reference = measured_at_random(edit rng, holes, hair)
    observed = measured_at_random(edit rng, holes[..seen], hair)
    share = F64(seen) / F64(holes.size)
    expect only(find(reference, observed, at_least(share))).coverage == share
  }
}

test "whether two holes coincide depends on each match's scale" {
  reference = bracket.list() + [at(0.15, 0.0)]
  matches = find(reference, bracket.list() + beside(bracket, 2.0), usual)
  expect coverages(matches.sorted_by(found => found.placement.transform.scale()))
    == [1.0, 5.0 / 6.0]
}

test "an oversize part covers just the holes that are within the tolerance" {
  holes = bracket.list() + [at(900.0, 0.0)]
  expect only(find(holes, beside(holes, 1.002), usual)).coverage == 1.0
  expect only(find(holes, beside(holes, 1.002), exactly_one)).coverage == 5.0 / 6.0
}

test "a distant speck can stand in for a missing hole" {
  holes = bracket.list() + [at(2000.0, 0.0)]
  expect only(find(holes, bracket, exactly_one)).coverage == 5.0 / 6.0

  found = only(find(holes, bracket.list() + [at(2000.0, 5.0)], exactly_one))
  expect found.placement.pairs.size == 6 and found.coverage == 1.0
}

test "an alternative needn't reach the least coverage" {
  keyed = ring(12, 50.0) + [at(20.0, 5.0)]
  found = only(find(keyed, keyed, at_least(1.0)))
  expect found.placement.pairs.size == 13 and found.alternatives.size == 11
  expect found.alternatives.all(other => other.symmetry == :rotated)
  expect found.alternatives.all(other => other.placement.pairs.size == 12)
}

// As floats, 0.28 times 25 is over 7.
test "a match with exactly the least coverage stays" {
  marks = draw(1, 25)
  expect marks[..2] == [at(271.0, 794.0), at(886.0, 637.0)]
  expect only(find(marks, marks[..7], at_least(0.28, exactly_one))).coverage == 0.28
  expect find(marks, marks[..7], at_least(0.29, exactly_one)).is_empty()
}

// Parts of 12 holes on a pitch of 5.
fn parts_on_a_pitch(count: Size) -> List<List<Point>> {
  var parts = List<List<Point>>(), holes = List<Point>()
  for point in draw(1, 13 * count) {
    holes.push_unique(at(point.x % 20.0, point.y % 20.0) * 5.0)
    if holes.size == 12 { parts.push(replace(edit holes, [])) }
  }

  parts[..count].list()
}

test "asking for three quarters tells parts on the same pitch apart" {
  parts = parts_on_a_pitch(301)
  expect parts[0][..2] == [at(55.0, 70.0), at(30.0, 85.0)]

  var index = Index()
  for number, holes in parts[..300] { _ = index.add("{number}", holes) }
  expect index.find(parts[0], exactly_one).size == 15
  expect index.find(parts[300], exactly_one).size == 11

  found = only(index.find(parts[0], at_least(0.75, exactly_one)))
  expect found.reference == 0 and found.coverage == 1.0
  expect index.find(parts[300], at_least(0.75, exactly_one)).is_empty()
}

fn some_of_a_grid(edit rng: Rng) -> List<Point> {
  var holes = grid(4, 4)
  rng.shuffle(edit holes)
  jitter(edit rng, holes[..rng.between(4, 9)], 0.02)
}

test "with any other options, a least coverage only leaves out the matches that have less" (
  seed: u16,
  allow_mirror: Bool,
) {
  var rng = random.new(seed), index = Index()
  for name in ["a", "b", "c"] { _ = index.add(name, some_of_a_grid(edit rng)) }
  observed = some_of_a_grid(edit rng)
  options = Options {
    ..[usual, exactly_one, between(0.5, 2.0)][rng.below(3)],
    allow_mirror,
    min_pairs: rng.between(3, 5),
    min_significance: if rng.chance(0.5) { 1.0 } else { -F64.infinity() },
    alternative_share: rng.float(),
    neighbors: rng.between(3, 16),
    patience: rng.between(1, 4),
  }

  all = index.find(observed, options)
  expect all.all(found => 0.0 < found.coverage <= 1.0)
  var shares = (coverages(all) + [1.0]).sorted_by(share => share)
  shares.dedup()
  for share in shares {
    expected = all.filter(found => found.coverage >= share)
    expect index.find(observed, at_least(share, options)) == expected
  }
}

test "a bad least coverage is refused, after the other options and before the points" {
  share = each(-0.1, 1.1, F64.infinity(), F64.nan())
  bad = at_least(share)
  expect find(bracket, bracket, bad) fails :bad_coverage

  empty = Index()
  expect empty.find(bracket, bad) fails :bad_coverage
  expect empty.find([at(F64.nan(), 0.0)], bad) fails :bad_coverage
  expect empty.find(bracket, at_least(share, between(2.0, 1.0))) fails :bad_scales
  expect empty.find(bracket, Options { ..bad, tolerance: 0.0 }) fails :bad_tolerance
  expect empty.find(bracket, Options { ..bad, min_significance: F64.nan() }) fails :bad_significance
  expect empty.find(bracket, Options { ..bad, alternative_share: 2.0 }) fails :bad_share
}

expect "{Problem.bad_coverage}" == "min_coverage has to be a number from 0 to 1"
