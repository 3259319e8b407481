// Unrelated points shouldn't match, and small patterns that are really there should.

import pointmatch { Options, Point }
import random { Rng }
import /test/helpers/fields { Field }
import /test/helpers/points { at, grid, jitter, scatter }
import /test/helpers/searches { find }
import ./fixtures { only }

const unrelated = [
  Field { count: 20, side: 400.0 },
  Field { shape: :clustered, count: 20, side: 400.0 },
  Field { shape: :row, count: 20, side: 2000.0 },
  Field { shape: :ring, count: 20, side: 300.0 },
  Field { shape: :strip, count: 20, side: 2000.0 },
]

test "unrelated sets don't match, though four of their points often fit" {
  field = each(unrelated)
  var rng = random.new(1), lucky = 0
  for _ in 0..10 {
    (reference, observed) = (field.draw(edit rng), field.draw(edit rng))
    matches = find(reference, observed, Options { tolerance: 1.0 })
    expect matches.is_empty()

    credulous = Options { tolerance: 1.0, min_significance: -F64.infinity() }
    if not find(reference, observed, credulous).is_empty() { lucky += 1 }
  }

  // Otherwise this test would pass with no check for luck at all.
  expect lucky >= 3
}

test "unrelated parts with tight groups of seven holes don't match" {
  var rng = random.new(each(0..20))
  expect find(tight_groups(edit rng), tight_groups(edit rng), Options { tolerance: 1.0 }).is_empty()
}

fn tight_groups(edit rng: Rng) -> List<Point> {
  scatter(edit rng, 2, 4000.0)
    .flat_map(corner => scatter(edit rng, 7, 60.0).map(point => corner + point))
}

test "a few roughly measured holes are enough in a small index" {
  var rng = random.new(each(0..10))
  holes = each(grid(2, 2), grid(5, 1))
  found = only(find(holes, jitter(edit rng, holes, 0.1), Options { tolerance: 0.5 }))
  expect found.placement.pairs.size == holes.size
}

// How many copies are found in a square layout of them. The README gives these as a limit.
fn copies_found(holes: [Point], side: Size, options: Options) -> Int {
  var rng = random.new(1)
  picture = grid(side, side).flat_map(place => holes.map(hole => hole + place * 6.73))
  seen = picture.map(point => point + at(rng.normal(), rng.normal()) * 0.02)
  matches = find(holes, seen, options)
  for found in matches {
    expect Set.of(found.placement.pairs.map(pair => pair.observed / holes.size)).size == 1
  }

  matches.size
}

test "copies of four holes can pass for luck in a large picture, unless there's more to go on" {
  rectangle = [at(0.0, 0.0), at(30.0, 0.0), at(30.0, 18.0), at(0.0, 18.0)]
  options = Options { tolerance: 0.1 }
  expect copies_found(rectangle, 5, options) == 25
  expect 100 <= copies_found(rectangle, 20, options) <= 140
  expect copies_found(rectangle, 20, Options { ..options, min_significance: 1.0 }) == 400
  expect copies_found(rectangle.list() + [at(11.0, 6.0)], 20, options) == 400
}
