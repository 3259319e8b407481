// Checks the odds of luck where a known scale lets a few far apart points match among many.

import pointmatch { ScaleRange }
import ./helpers/false_matches { check_luck }
import ./helpers/fields { Field }

const scales = ScaleRange { lowest: 0.996, highest: 1.004 }

fn main() {
  even = Field { count: 12, side: 1000.0 }
  check(even, Field { ..even, count: 300 })

  row = Field { shape: :row, count: 12, side: 1000.0 }
  check(row, Field { ..row, count: 30, others: 200 })

  ring = Field { shape: :ring, count: 12, side: 300.0 }
  check(ring, Field { ..ring, count: 20, others: 200 })
}

fn check(few: Field, many: Field) {
  check_luck(few, many, 1000, may_be_wary: true, scales: scales)
  check_luck(many, few, 1000, may_be_wary: true, scales: scales)
}
