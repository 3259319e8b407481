// Checks the odds of luck where all the points are in a row or a ring.

import ./helpers/false_matches { check_luck }
import ./helpers/fields { Field }

fn main() {
  row = Field { shape: :row, count: 20, side: 2000.0 }
  check_luck(row, row, 3000)

  ring = Field { shape: :ring, count: 20, side: 300.0 }
  check_luck(ring, ring, 5000)
}
