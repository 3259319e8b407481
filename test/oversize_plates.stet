// A plate of the wrong size is refused, however often its holes are measured.

import pointmatch { Options, Point }
import ./helpers/plates {
  between, check, expect_none, find, plate, refuse_oversize, shifted, times, twice,
}

fn main() {
  holes = plate(2)
  oversize = times(holes, 1.005)
  expect_none("oversize", find(holes, oversize))
  expect_none("oversize, nearly exact", find(holes, twice(oversize), between(0.999, 1.001)))
  expect_none("undersize", find(holes, twice(times(holes, 0.995))))

  beside = find(holes, twice(oversize + shifted(holes, 1000.0, 0.0)))
  check("beside a good one", beside, found => {
    found.placement.pairs.size == 1000
      and (found.placement.transform.shift - Point { x: 1000.0, y: 0.0 }).length() <= 0.01
  })

  check("slightly oversize", find(holes, twice(times(holes, 1.0007))), found => {
    0.69 <= found.coverage <= 0.72 and not found.is_ambiguous()
  })

  for options in [between(0.99, 1.01), Options { tolerance: 0.1 }] {
    matches = find(holes, twice(oversize), options)
    check("at its own scale", matches, found => found.placement.pairs.size == 1000)
  }

  check_first_listing(plate(1))

  // slow/oversize_plates.stet goes on from here.
  for number in 1..=3 { refuse_oversize(number) }
}

// Half of the holes fit at the smaller size but not at the larger, so whichever comes first
// decides.
fn check_first_listing(holes: [Point]) {
  (larger, smaller) = (times(holes, 1.001), times(holes, 1.0007))
  expect_none("the larger first", find(holes, larger + smaller))
  check("the smaller first", find(holes, smaller + larger), found => {
    found.placement.pairs.size == 719 and not found.is_ambiguous()
  })
}
