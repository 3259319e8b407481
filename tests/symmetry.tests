// Patterns that fit in more than one way, or in more than one place.

import pointmatch { Index, Match, Options, Point, Symmetry, Transform }
import random
import /test/helpers/drawn { draw }
import /test/helpers/points { at, grid, jitter, moved, ring, scatter }
import /test/helpers/searches { exactly_one, find, placements_of }
import ./fixtures { only }

const usual = Options { tolerance: 0.1 }

fn seen(points: [Point]) -> List<Point> {
  var rng = random.new(1)
  jitter(edit rng, moved(points, Transform(2.0, 0.1, at(7.0, -3.0))), 0.05)
}

fn count(found: Match, symmetry: Symmetry) -> Int {
  found.alternatives.count(alternative => alternative.symmetry == symmetry)
}

test "a bolt circle warns of every other turn, and of every flip if those are allowed" {
  holes = each(4, 5, 6, 8, 12, 25)
  allow_mirror = each(false, true)
  found = only(find(ring(holes, 30.0), seen(ring(holes, 30.0)), Options { ..usual, allow_mirror }))
  flips = if allow_mirror { holes } else { 0 }
  expect found.is_ambiguous() and found.alternatives.size == holes - 1 + flips
  expect count(found, :rotated) == holes - 1 and count(found, :mirrored) == flips

  // Of equal fits, the plainest is the match.
  expect not found.placement.transform.is_mirrored
  expect found.placement.transform.angle().is_near(0.1, 0.01)
}

test "a keying hole settles the matter, unless it's missing" {
  keyed = ring(6, 30.0) + [at(12.0, 5.0)]
  expect not only(find(keyed, seen(keyed), usual)).is_ambiguous()
  expect count(only(find(keyed, seen(keyed[..6]), usual)), :rotated) == 5
  expect count(
    only(find(keyed, seen(keyed), Options { ..usual, alternative_share: 0.8 })),
    :rotated,
  ) == 5
}

test "an uneven row is its own mirror image" {
  row = [0.0, 7.0, 19.0, 23.0, 41.0, 70.0].map(x => at(x, 0.0))
  expect not only(find(row, seen(row), usual)).is_ambiguous()

  found = only(find(row, seen(row), Options { ..usual, allow_mirror: true }))
  expect found.alternatives.size == 1 and count(found, :mirrored) == 1
}

test "a patch of a grid fits in every place and at every quarter turn" {
  found = only(find(grid(5, 5), seen(grid(3, 3)), usual))
  expect count(found, :shifted) == 8 and count(found, :rotated) == 27

  // It fits the diagonals too.
  expect count(found, :scaled) >= 4
}

test "a whole grid is matched whole" {
  found = only(find(grid(7, 6), seen(grid(7, 6)), usual))
  expect found.placement.pairs.size == 42
  expect found.alternatives.size == 1 and count(found, :rotated) == 1
}

test "each copy of a pattern is a match of its own" {
  var rng = random.new(2)
  pattern = scatter(edit rng, 7, 40.0)
  copies = List.filled_by(5, i => moved(pattern, Transform(1.0, F64(i), at(100.0 * F64(i), 0.0))))
  matches = find(pattern, seen(copies.flatten()), usual)
  expect matches.map(found => found.placement.pairs[0].observed).sorted() == [0, 7, 14, 21, 28]
  expect matches.all(found => found.placement.pairs.size == 7 and not found.is_ambiguous())
}

test "every reference that fits is returned, with the fullest first" {
  var rng = random.new(3), index = Index()
  pattern = scatter(edit rng, 16, 100.0)
  for size in 6..=16 { _ = index.add("first {size}", pattern[..size]) }
  matches = index.find(seen(pattern), usual)
  expect matches.map(found => found.placement.pairs.size) == List.filled_by(11, i => 16 - i)
  expect matches.all(found => found.name == "first {found.placement.pairs.size}")
}

test "a turn gets a warning even if it moves each point only just out of coincidence" {
  tight = ring(6, 0.25)
  found = only(find(tight, tight, Options { ..usual, min_significance: -F64.infinity() }))
  expect count(found, :rotated) == 5
}

test "references may share a name and their points, and each gets its match" {
  var rng = random.new(3), index = Index()
  pattern = scatter(edit rng, 7, 100.0)
  expect index.add("twin", pattern) == 0 and index.add("twin", pattern) == 1
  matches = index.find(seen(pattern), usual)
  expect matches.map(found => found.reference).sorted() == [0, 1]
  expect matches.all(found => found.name == "twin" and not found.is_ambiguous())
}

test "a lesser match is hidden by a fuller warning, but not by a placement that isn't returned" {
  (length, sizes) = each((3, [6].list()), (4, [8, 4].list()))
  rails = grid(3, length).filter(hole => hole.x != 10.0)
  credulous = Options { ..usual, min_pairs: 3, min_significance: -F64.infinity() }

  // The two rails take two sides of the grid, and one of them also fits between those. A quarter
  // turn has half of that one's points, but is only full enough for a warning if the grid is
  // square.
  matches = find(rails, seen(grid(3, length)), credulous)
  expect matches.map(found => found.placement.pairs.size) == sizes
}

test "a pattern that's in a reference twice gets a warning, though one copy is in a crowd" {
  var rng = random.new(each(0..20))
  pattern = scatter(edit rng, 20, 200.0)
  crowded = moved(pattern + scatter(edit rng, 40, 200.0), Transform(1.0, 1.0, at(2000.0, 0.0)))
  expect count(only(find(pattern + crowded, seen(pattern), usual)), :rotated) == 1
}

test "a roughly measured rectangle warns that it also fits after a half turn" {
  var rng = random.new(each(0..20))
  corners = [at(0.0, 0.0), at(30.0, 0.0), at(30.0, 18.0), at(0.0, 18.0)]
  (reference, observed) = (jitter(edit rng, corners, 0.6), jitter(edit rng, corners, 0.6))
  for found in find(reference, observed, Options { tolerance: 2.0 }) {
    expect count(found, :rotated) == 1
  }
}

test "a match keeps its warnings, however narrowly it rules out luck" (seed: u16) {
  var rng = random.new(seed)
  holes = rng.between(4, 9)
  reference = jitter(edit rng, ring(holes, 30.0), 0.01)
  observed = seen(ring(holes, 30.0))
  options = Options { ..usual, allow_mirror: rng.chance(0.5) }

  min_significance = only(find(reference, observed, options)).significance - rng.float()
  found = only(find(reference, observed, Options { ..options, min_significance }))
  expect count(found, :rotated) == holes - 1
  expect count(found, :mirrored) == if options.allow_mirror { holes } else { 0 }
}

test "a pattern of 40 points gets a warning of its second copy, among 80 other points" {
  points = draw(each(1..=100), 120)
  reference = points[..40].list() + points.map(point => point + at(5000.0, 0.0))
  found = only(find(reference, points[..40], Options { tolerance: 1.0 }))
  expect found.placement.pairs.size == 40
  expect found.alternatives.map(other => (other.symmetry, other.placement.pairs.size))
    == [(Symmetry.shifted, 40)]
}

// Three holes, repeated every 20 along x.
fn strip(groups: Size) -> List<Point> {
  grid(groups, 1).flat_map(start => {
    [at(0.0, 0.0), at(7.0, 2.0), at(3.0, 11.0)].map(hole => hole + start * 2.0)
  })
}

fn has_whole_shifted_warning(found: Match, holes: Size) -> Bool {
  found.placement.pairs.size == holes and found.alternatives.any(other => {
    other.symmetry == :shifted and other.placement.pairs.size == holes
  })
}

test "a placement between two matches on a strip is a warning for both" {
  matches = find(strip(3), strip(5), each(usual, exactly_one))
  expect matches.all(found => has_whole_shifted_warning(found, 9))

  returned = matches.flat_map(found => placements_of(found))
  for shift in [0.0, 20.0, 40.0] {
    expect returned.any(placement => (placement.transform.shift - at(shift, 0.0)).length() < 1e-9)
  }
}

test "the end of a strip is no match of its own, if a fuller warning has its points" {
  matches = find(strip(4), strip(7), each(usual, exactly_one))
  expect not matches.is_empty() and matches.all(found => has_whole_shifted_warning(found, 12))
}

test "a far connector with its last pins hidden warns that it also fits one pitch along" {
  var rng = random.new(each(0..10))
  near = jitter(edit rng, grid(each(3, 10), 4), 3.0).map(hole => hole * 0.1)
  pins = grid(2, 10).map(pin => pin * 0.1 + at(1000.0, 0.0))
  observed = jitter(edit rng, near + pins[..18], 0.05)
  found = only(find(near + pins, observed, each(usual, exactly_one)))
  whole = placements_of(found).filter(placement => placement.pairs.size == observed.size)
  expect whole.map(placement => placement.pairs[near.size].reference - near.size).sorted() == [0, 2]
}
