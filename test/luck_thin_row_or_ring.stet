// Checks the odds of luck where all the points are in a row or a ring.

import ./helpers/unrelated { Field, check_luck }

fn main() {
  row = Field { layout: :row, count: 20, side: 2000.0 }
  check_luck(row, row, 3000)

  ring = Field { layout: :ring, count: 20, side: 300.0 }
  check_luck(ring, ring, 5000)
}
