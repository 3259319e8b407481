// Checks the odds of luck where each set has a wide row, an arc or a ring among other points.

import ./helpers/false_matches { check_luck }
import ./helpers/fields { Field }

fn main() {
  for blur in [2.0, 4.0, 8.0] {
    row = Field { shape: :row, count: 16, side: 1000.0, blur, others: 8 }
    check_luck(row, row, 1000, may_be_wary: true)
  }

  arc = Field { shape: :arc, count: 16, side: 1000.0, others: 8 }
  check_luck(arc, arc, 1000, may_be_wary: true)

  ring = Field { shape: :ring, count: 30, side: 200.0, others: 8 }
  check_luck(ring, ring, 1000, may_be_wary: true)
}
