// How much of its reference a match covers.

import pointmatch { Index, Match, Options, Point, Transform }
import random { Rng }
import ./samples { at, between, find, jitter, moved, only, part, ring }

const bracket = [at(0.0, 0.0), at(40.0, 0.0), at(55.0, 20.0), at(30.0, 45.0), at(5.0, 30.0)]
const usual = Options { tolerance: 0.1 }
const exactly_one = between(1.0, 1.0)

fn coverages(matches: [Match]) -> List<F64> { matches.map(found => found.coverage) }

fn beside(points: [Point], scale: F64 = 1.0) -> List<Point> {
  moved(points, Transform(scale, 0.0, at(200.0, 0.0)))
}

test "a flange of 8 holes is half of one of 16" {
  var index = Index()
  _ = index.add("8", ring(8, 50.0))
  _ = index.add("16", ring(16, 50.0))
  both = index.find(ring(8, 50.0), usual)
  expect both.map(found => found.placement.pairs.size) == [8, 8] and coverages(both) == [1.0, 0.5]
}

test "a hidden hole lowers the coverage, and clutter doesn't" {
  observed = bracket[..4] + [at(100.0, 100.0), at(-30.0, 70.0)]
  expect only(find(bracket, observed, usual)).coverage == 0.8
  expect only(find(bracket, observed + bracket[4..], usual)).coverage == 1.0
}

test "each appearance has its own coverage" {
  observed = bracket.list() + beside(bracket[..4])
  both = find(bracket, observed, usual)
  expect coverages(both) == [1.0, 0.8]
}

// Lists each point up to three times, within `hair` of its place and in any order.
fn with_copies(edit rng: Rng, points: [Point], hair: F64) -> List<Point> {
  var copies = points.flat_map(point => List.filled(rng.between(1, 3), point))
  rng.shuffle(edit copies)
  jitter(edit rng, copies, hair)
}

test "listing holes up to three times, in either set, doesn't change the coverage" (seed: u16) {
  var rng = random.new(seed)
  holes = part(edit rng, rng.between(4, 10))
  seen = rng.between(4, holes.size)
  for hair in [0.0, 1e-5] {
    reference = with_copies(edit rng, holes, hair)
    observed = with_copies(edit rng, holes[..seen], hair)
    share = F64(seen) / F64(holes.size)
    expect only(find(reference, observed, usual)).coverage == share
  }
}

test "whether two holes coincide depends on each match's scale" {
  reference = bracket.list() + [at(0.15, 0.0)]
  matches = find(reference, bracket.list() + beside(bracket, 2.0), usual)
  expect coverages(matches.sorted_by(found => found.placement.transform.scale()))
    == [1.0, 5.0 / 6.0]
}

test "an oversize part covers just the holes that are within the tolerance" {
  holes = bracket.list() + [at(900.0, 0.0)]
  expect only(find(holes, beside(holes, 1.002), usual)).coverage == 1.0
  expect only(find(holes, beside(holes, 1.002), exactly_one)).coverage == 5.0 / 6.0
}
