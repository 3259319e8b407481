// More measurements of a part's holes change no verdict on its size.

import pointmatch { Point }
import random
import /test/helpers/drawn { plate }
import /test/helpers/points { at, bracket, grid, ring, scatter, thrice, twice }
import /test/helpers/searches { exactly_one, find }
import ./fixtures { only }

fn expect_still_refused(holes: [Point], factor: F64) {
  seen = holes.map(hole => hole * factor)
  expect find(holes, seen, exactly_one).is_empty()
  expect find(holes, thrice(seen), exactly_one).is_empty()
  expect find(thrice(holes), seen, exactly_one).is_empty()
}

test "the best of each hole's measurements don't add up to half of an oversize part" {
  expect_still_refused(plate(each(22, 354), 20, side: 100), 1.005)
}

test "nor do they pass a few close holes off as the right size, with a distant speck or without" {
  expect_still_refused(plate(each(48, 136, 160, 414), 20, side: 100), 1.005)
}

test "nor do they if no other patch of the part fits" {
  expect_still_refused(plate(each(102, 293, 430, 452), 100, side: 100), 1.02)
}

test "an oversize plate that half fits still matches once" {
  holes = plate(each(1..=3), 150, side: 100)
  seen = holes.map(hole => hole * 1.0022)
  (reference, observed) =
    each((holes, thrice(seen)), (thrice(holes), seen), (thrice(holes), thrice(seen)))
  found = only(find(reference, observed, exactly_one))
  expect 0.5 <= found.coverage < 1.0 and not found.is_ambiguous()
}

test "a part of the right size is still found, though it fits another scale with many more points" {
  around = ring(12, 400.0)
  holes = bracket.list() + around
  observed = thrice(bracket.list() + around.map(hole => hole * 1.001))
  expect only(find(each(holes, thrice(holes)), observed, exactly_one)).coverage == 5.0 / 17.0
}

test "and so is one that's among the holes of an oversize plate" {
  var rng = random.new(each(0..3))
  seen = scatter(edit rng, 150, 140.0)
  middle = seen.sorted_by(hole => (hole - at(61.0, 62.0)).length())[..8].list()
  reference = middle + seen.map(hole => hole * 1.01 + at(1000.0, 0.0))
  found = only(find(reference, thrice(seen), exactly_one))
  expect found.placement.pairs.map(pair => pair.reference).sorted() == List.filled_by(8, id => id)
}

test "a part of the right size is found whole, though only its second measurements are good" {
  first = bracket.map(hole => hole * 1.005 - at(0.13, 0.1))
  expect only(find(bracket, first + bracket.list(), exactly_one)).placement.max_error() < 1e-9
}

test "a hole that's paired three times doesn't pull the fit away from another" {
  other = each(1..5)
  var seen = bracket.list()
  seen[0] += at(0.095, 0.0)
  seen[other] -= at(0.095, 0.0)
  expect only(find(bracket, seen, exactly_one)).coverage == 1.0

  hairs = [at(0.001, 0.0), at(0.0, 0.001)]
  reference = bracket.list() + hairs
  observed = seen + hairs.map(hair => seen[0] + hair)
  expect only(find(reference, observed, exactly_one)).coverage == 1.0
}

test "a corner of an oversize grid keeps its warnings, though those rivals can't be matches" {
  (holes, factor) = each((grid(5, 5), 1.008), (grid(6, 6), 1.006))
  seen = holes.map(hole => hole * factor)
  matches = find(holes, twice(seen), exactly_one)
  expect not matches.is_empty() and matches.all(found => found.is_ambiguous())
}
