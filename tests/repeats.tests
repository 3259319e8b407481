// Points that coincide, as repeated measurements do, count as one.

import math { tau }
import pointmatch { Index, Match, Options, Point, Transform }
import random { Rng }
import /test/helpers/points { at, bracket, grid, jitter, moved, part, ring, scatter, twice }
import /test/helpers/searches { exactly_one, find, placements_of }
import ./fixtures { only }

const usual = Options { tolerance: 0.5 }

test "a part is found when each hole was seen a hundred times" {
  var rng = random.new(1)
  sightings = jitter(edit rng, jitter(edit rng, bracket, 0.2).repeat(100), 0.01)
  expect only(find(bracket, sightings, usual)).placement.pairs.size == 5
}

test "seeing points again in the same places changes neither a match nor its odds" (seed: u16) {
  var rng = random.new(seed)
  once = part(edit rng, 12)
  holes = jitter(edit rng, once[..rng.between(6, 12)], 0.2)
  often = once.flat_map(point => jitter(edit rng, List.filled(rng.between(1, 30), point), 1e-6))

  (plain, repeated) = (find(holes, once, usual)[0], find(holes, often, usual)[0])
  expect repeated.placement.pairs.size == plain.placement.pairs.size
  expect repeated.significance.is_near(plain.significance, 0.01)
}

test "a square warns of its other turns, though its center was measured five times" {
  var rng = random.new(1)
  holes = ring(4, 50.0) + jitter(edit rng, List.filled(5, at(0.0, 0.0)), 0.05)
  expect only(find(holes, holes, usual)).alternatives.size == 3
}

test "a bolt circle that was measured twice warns once of each turn" {
  var rng = random.new(each(0..10))
  holes = ring(5, 50.0)
  measured = jitter(edit rng, holes.repeat(2), 0.1)
  expect only(find(measured, jitter(edit rng, holes, 0.2), usual)).alternatives.size == 4
}

// A ring about a center. The reference may have every hole twice, and either set may have up to 11
// more of one hole.
type Wheel { spokes: Size, found: Match }

fn match_a_wheel(seed: u16) -> Wheel {
  var rng = random.new(seed)
  spokes = rng.between(7, 10)
  holes = ring(spokes, 500.0) + [at(0.0, 0.0)]
  repeated = holes[if rng.chance(0.5) { spokes } else { 0 }]
  drawn = holes.repeat(rng.between(1, 2))
  reference = jitter(edit rng, drawn + List.filled(rng.below(12), repeated), 0.05)
  observed = jitter(edit rng, holes + List.filled(rng.below(12), repeated), 0.1)
  Wheel { spokes, found: only(find(reference, observed, usual)) }
}

// By how many spokes the match and each of its alternatives are turned.
fn Wheel.turns(self) -> List<Int> {
  placements = placements_of(@found)
  placements.map(placement => {
    turn = (placement.transform.angle() / tau * F64(@spokes)).round()
    (turn.to_int() else panic("an angle is finite")).floor_mod(@spokes)
  })
}

test "each turn of a wheel is reported once, despite repeats" (seed: u16) {
  wheel = match_a_wheel(seed)
  expect wheel.turns().sorted() == List.filled_by(wheel.spokes, turn => turn)
}

fn listed(times: Size) -> List<Point> {
  hairs = [at(0.0, 0.0), at(0.001, 0.0), at(0.0, 0.001)]
  bracket[..4].flat_map(hole => hairs[..times].map(hair => hole + hair))
}

test "a part of four holes is found when its reference lists each two or three times" {
  observed = [at(0.3, 0.0), at(40.0, -0.3), at(54.7, 20.0), at(30.0, 45.3)]
  found = only(find(listed(each(1..=3)), observed, usual))
  expect found.placement.pairs.size == 4 and not found.is_ambiguous()
  expect found.significance.is_near(5.4, 0.1)
}

test "three holes are too few, though both sets list each three times" {
  expect find(listed(3), listed(3)[..9], usual).is_empty()
}

// Lists each point from `fewest` to three times, a hair apart and in any order.
fn with_copies(edit rng: Rng, points: [Point], fewest: Size) -> List<Point> {
  var copies = points.flat_map(point => {
    jitter(edit rng, List.filled(rng.between(fewest, 3), point), 1e-5)
  })

  rng.shuffle(edit copies)
  copies
}

test "listing holes up to three times changes neither a match nor its odds" (seed: u16) {
  expect_copies_change_nothing(seed)
}

test "copies don't crowd a small view's holes out of each other's neighbors" {
  expect_copies_change_nothing(20_670)
}

fn expect_copies_change_nothing(seed: u16) {
  var rng = random.new(seed)
  holes = part(edit rng, rng.between(4, 10))
  view = jitter(edit rng, holes[..rng.between(4, holes.size)], 0.2)
  observed = moved(view, Transform(1.0 + 0.5 * rng.float(), tau * rng.float(), at(7.0, -3.0)))

  plain = only(find(holes, observed, usual))
  repeated = only(find(with_copies(edit rng, holes, rng.between(1, 3)), observed, usual))
  expect repeated.placement.pairs.size == plain.placement.pairs.size
  expect repeated.significance.is_near(plain.significance, 0.01)
}

test "a small view of a large reference is found, though each point is listed three times" {
  var rng = random.new(each(0..20))
  stars = scatter(edit rng, 500, 1000.0)
  view = jitter(edit rng, stars.sorted_by(star => (star - stars[0]).length())[..6], 0.2)

  plain = only(find(stars, view, usual))
  repeated = only(find(with_copies(edit rng, stars, 3), view, usual))
  expect repeated.significance.is_near(plain.significance, 0.1)
}

test "copies in both sets are no more support, and no less" (seed: u16) {
  var rng = random.new(seed)
  holes = part(edit rng, rng.between(4, 10))
  view = jitter(edit rng, holes, 0.2)
  repeated = only(find(with_copies(edit rng, holes, 1), with_copies(edit rng, view, 1), usual))
  expect repeated.significance.is_near(only(find(holes, view, usual)).significance, 0.01)
}

const fine = Options { tolerance: 0.1 }

const cover = [
  at(0.0, 0.0),
  at(60.0, 0.0),
  at(60.0, 35.0),
  at(0.0, 35.0),
  at(20.0, 10.0),
  at(45.0, 8.0),
]

test "a cover isn't turned to lay one set's repeats on the other's" {
  reference = cover.list() + [at(0.001, 0.0), at(0.002, 0.0), at(60.001, 0.0)]
  observed = cover.list() + [at(60.001, 35.0), at(60.002, 35.0), at(0.001, 35.0)]
  found = only(find(reference, observed, Options { ..fine, min_coverage: each(0.0, 0.75) }))
  expect found.placement.transform.angle().abs() < 1e-3 and found.placement.pairs.size == 6
  expect found.coverage == 1.0 and found.alternatives.is_empty()
}

test "nor is a keyed ring" {
  keyed = ring(12, 50.0) + [at(20.0, 5.0)]
  reference = keyed + [at(50.01, 0.0), at(50.0, 0.01)]
  found = only(find(reference, keyed + [at(0.01, 50.0), at(0.0, 50.01)], fine))
  expect found.placement.transform.angle().abs() < 1e-3 and found.placement.pairs.size == 13
  expect found.coverage == 1.0
  expect found.alternatives.map(other => other.symmetry) == [:rotated; 11]
}

test "an alternative's share goes by its distinct pairs, though it lists more than its match" {
  keyed = ring(12, 50.0) + [at(20.0, 5.0)]
  reference = keyed + [at(50.01, 0.0), at(50.0, 0.01)]
  observed = keyed + [at(0.01, 50.0), at(0.0, 50.01)]
  found = only(find(reference, observed, Options { ..fine, alternative_share: 0.92 }))
  expect found.placement.pairs.size == 13 and found.alternatives.size == 11

  quarter_turns = found.alternatives.filter(other => {
    (other.placement.transform.angle() - tau / 4.0).abs() < 1e-3
  })

  expect quarter_turns.map(other => other.placement.pairs.size) == [14]
  expect not only(find(reference, observed, Options { ..fine, alternative_share: 0.93 }))
    .is_ambiguous()
}

test "six holes come before five that are each paired twice" {
  doubled = twice(bracket)
  var index = Index()
  _ = index.add("doubled", doubled)
  _ = index.add("cover", cover)
  matches = index.find(doubled + cover.map(hole => hole + at(200.0, 0.0)), fine)
  expect matches.map(found => (found.reference, found.placement.pairs.size)) == [(1, 6), (0, 10)]
}

// Holes that fit in other ways too, apart from the last one.
fn keyed_part(edit rng: Rng) -> List<Point> {
  body = if rng.chance(0.5) { ring(rng.between(4, 12), 50.0) } else { grid(2, rng.between(2, 4)) }
  body + [at(3.0, 4.5)]
}

test "a keyed part comes back whole and rightly paired, whichever holes are repeated" (seed: u16) {
  var rng = random.new(seed)
  holes = keyed_part(edit rng)
  reference = with_copies(edit rng, holes, 1)
  seen = with_copies(edit rng, holes, 1)
  observed = moved(seen, Transform(1.0, tau * rng.float(), at(7.0, -3.0)))
  found = only(find(reference, observed, if rng.chance(0.5) { fine } else { exactly_one }))
  expect found.coverage == 1.0
  expect found.placement.pairs.all(pair => {
    (reference[pair.reference] - seen[pair.observed]).length() < 1e-3
  })

  // Every repeat that has a partner is still listed.
  expect found.placement.pairs.size
    == holes.sum(hole => { min(copies_of(hole, reference), copies_of(hole, seen)) })
}

fn copies_of(hole: Point, points: [Point]) -> Int {
  points.count(point => (point - hole).length() < 1e-3)
}
