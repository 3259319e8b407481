// A plate of the wrong size is refused, however often its holes are measured.

import pointmatch { Options, Point }
import ./helpers/drawn { plate }
import ./helpers/plates { expect_none, expect_one, find_at_size, refuse_oversize }
import ./helpers/points { scaled, shifted, twice }
import ./helpers/searches { between, find }

fn main() {
  holes = plate(2)
  oversize = scaled(holes, 1.005)
  expect_none("oversize", find_at_size(holes, oversize))
  expect_none("oversize, nearly exact", find(holes, twice(oversize), between(0.999, 1.001)))
  expect_none("undersize", find_at_size(holes, twice(scaled(holes, 0.995))))

  beside = find_at_size(holes, twice(oversize + shifted(holes, 1000.0, 0.0)))
  expect_one("beside a good one", beside, found => {
    found.placement.pairs.size == 1000
      and (found.placement.transform.shift - Point { x: 1000.0, y: 0.0 }).length() <= 0.01
  })

  expect_one("slightly oversize", find_at_size(holes, twice(scaled(holes, 1.0007))), found => {
    0.69 <= found.coverage <= 0.72 and not found.is_ambiguous()
  })

  for options in [between(0.99, 1.01), Options { tolerance: 0.1 }] {
    matches = find(holes, twice(oversize), options)
    expect_one("at its own scale", matches, found => found.placement.pairs.size == 1000)
  }

  check_first_listing(plate(1))

  // slow/oversize_plates.stet goes on from here.
  for number in 1..=3 { refuse_oversize(number) }
}

// Half of the holes fit at the smaller size but not at the larger, so whichever comes first
// decides.
fn check_first_listing(holes: [Point]) {
  (larger, smaller) = (scaled(holes, 1.001), scaled(holes, 1.0007))
  expect_none("the larger first", find_at_size(holes, larger + smaller))
  expect_one("the smaller first", find_at_size(holes, smaller + larger), found => {
    found.placement.pairs.size == 719 and not found.is_ambiguous()
  })
}
