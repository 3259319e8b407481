// Patterns hidden in fields of random points.

import math { tau }
import pointmatch { Index, Options, Point, Transform }
import random { Rng }
import /test/helpers/points { at, jitter, moved, part, scatter }
import /test/helpers/searches { find, ids }
import ./fixtures { only }

// What a camera saw. `sources` has the reference point that each one came from, unless it's
// clutter.
type Picture { points: List<Point>, sources: List<Size?>, tolerance: F64 }

fn Picture.new(
  edit rng: Rng,
  reference: [Point],
  visible: [Size],
  clutter: [Point],
  is_mirrored: Bool = false,
) -> Picture {
  var seen = visible.map(id => (reference[id], some(id)))
  for point in clutter { seen.push((point, none)) }
  rng.shuffle(edit seen)

  scale = F64(10).pow(4.0 * rng.float() - 2.0)
  camera = Transform(scale, tau * rng.float(), at(900.0, -300.0), is_mirrored)
  points = moved(jitter(edit rng, seen.map(item => item.0), 0.5), camera)
  Picture { points, sources: seen.map(item => item.1), tolerance: scale }
}

fn Picture.true_pairs(self) -> List<(Size, Size)> {
  var pairs = List<(Size, Size)>()
  for observed, source in @sources {
    if source is some(reference) { pairs.push((reference, observed)) }
  }

  pairs
}

fn all_ids(count: Size) -> List<Size> { List.filled_by(count, id => id) }

test "a noisy view with a third of its stars missing is placed in a catalog" {
  var rng = random.new(each(0..6))
  stars = scatter(edit rng, 900, 3000.0)
  corner = at(rng.float(), rng.float()) * 2400.0
  visible = all_ids(900).filter(id => {
    (stars[id] - corner - 300.0).max_abs_component() < 300.0 and rng.chance(0.67)
  })

  clutter = scatter(edit rng, 12, 600.0).map(point => corner + point)
  is_mirrored = each(false, true)
  picture = Picture(edit rng, stars, visible, clutter, is_mirrored)

  found =
    only(find(stars, picture.points, Options { tolerance: picture.tolerance, allow_mirror: true }))
  expect ids(found.placement.pairs) == picture.true_pairs()
  expect found.placement.transform.is_mirrored == is_mirrored and not found.is_ambiguous()
}

test "a small reference is found in a large observed set" {
  var rng = random.new(each(0..6))
  markers = scatter(edit rng, 10, 300.0).map(point => point + 700.0)
  picture = Picture(edit rng, markers, all_ids(9), scatter(edit rng, 300, 1700.0))
  found = only(find(markers, picture.points, Options { tolerance: picture.tolerance }))
  expect ids(found.placement.pairs) == picture.true_pairs()
}

test "one part is picked out of hundreds" {
  var rng = random.new(1), index = Index()
  parts = List.filled_by(300, _ => scatter(edit rng, 9, 300.0))
  for number, holes in parts { _ = index.add("part {number}", holes) }
  for number in 0..300 by 30 {
    picture = Picture(edit rng, parts[number], all_ids(7), scatter(edit rng, 3, 300.0))
    found = only(index.find(picture.points, Options { tolerance: picture.tolerance }))
    expect found.reference == number and ids(found.placement.pairs) == picture.true_pairs()
  }
}

test "clusters that are far apart join in one match" {
  var rng = random.new(each(0..6))
  holes = [at(0.0, 0.0), at(3000.0, 0.0), at(500.0, 4000.0)].flat_map(corner => {
    scatter(edit rng, 8, 200.0).map(point => corner + point)
  })

  picture = Picture(edit rng, holes, all_ids(24), scatter(edit rng, 50, 4000.0))
  found = only(find(holes, picture.points, Options { tolerance: picture.tolerance }))
  expect ids(found.placement.pairs) == picture.true_pairs()
}

test "more neighbors find a pattern that has many other points between its own" {
  var rng = random.new(1)
  corners = [
    at(0.0, 0.0),
    at(9000.0, 500.0),
    at(8000.0, 7000.0),
    at(400.0, 9000.0),
    at(5000.0, 4000.0),
  ]
  picture = Picture(edit rng, corners, all_ids(5), scatter(edit rng, 70, 9000.0))
  found =
    only(find(corners, picture.points, Options { tolerance: picture.tolerance, neighbors: 74 }))
  expect ids(found.placement.pairs) == picture.true_pairs()
}

test "two views of the sky match where they overlap by a twentieth" {
  var rng = random.new(1)
  stars = scatter(edit rng, 600, 2400.0)
  (west, east) = (stars.filter(star => star.x < 1230.0), stars.filter(star => star.x > 1170.0))
  found = only(find(west, east, Options { tolerance: 0.5 }))
  expect found.placement.pairs.size == west.count(star => east.has(star))
}

// Once in tens of thousands of draws, as at seed 53,393, a lucky pair fits in place of a real one.
test "a shared patch is found whatever each set has around it" (seed: u16) {
  expect pairs_lost_from_a_patch(seed) <= 1
}

test "a real pair isn't traded for a distant one that fits by luck" {
  expect pairs_lost_from_a_patch(12_078) == 0
  for seed in 0..100 { expect pairs_lost_from_a_patch(u16(seed)) == 0 }
}

fn pairs_lost_from_a_patch(seed: u16) -> Int {
  var rng = random.new(seed)
  patch = part(edit rng, rng.between(9, 12))
  reference = patch + surroundings(edit rng)
  picture = Picture(edit rng, reference, all_ids(patch.size), surroundings(edit rng))
  matches = find(reference, picture.points, Options { tolerance: picture.tolerance })
  expect not matches.is_empty() and matches[0].placement.pairs.size >= patch.size
  picture.true_pairs().count(pair => not ids(matches[0].placement.pairs).has(pair))
}

// Up to 200 points that leave room for a part at the origin.
fn surroundings(edit rng: Rng) -> List<Point> {
  points = scatter(edit rng, rng.below(200), 3000.0).map(point => point - 1500.0)
  points.filter(point => point.length() > 450.0)
}

test "a part made only of close holes is found among scattered specks, beside a catalog" {
  var rng = random.new(each(0..5)), index = Index()
  holes = scatter(edit rng, 30, 28.0)
  _ = index.add("connector", holes)
  _ = index.add("stars", scatter(edit rng, 2000, 4500.0))
  picture = Picture(edit rng, holes, all_ids(30), scatter(edit rng, 10, 3000.0))
  found = only(index.find(picture.points, Options { tolerance: picture.tolerance }))
  expect found.reference == 0 and found.coverage == 1.0
}
