// Checks the odds of luck where each set has a row among other points.

import ./helpers/false_matches { check_luck }
import ./helpers/fields { Field }

fn main() {
  // Rows with any share of the points.
  row = Field { shape: :row, count: 16, side: 1000.0, others: 8 }
  for count in [6, 11, 16, 20, 23] { check(Field { ..row, count, others: 24 - count }) }

  // A short row lies on a long one in a great many ways.
  short = Field { ..row, count: 5, others: 3 }
  long = Field { ..row, count: 50, others: 50 }
  check_luck(short, long, 1000, may_be_wary: true)
  check_luck(long, short, 1000, may_be_wary: true)
}

fn check(field: Field) { check_luck(field, field, 1000, may_be_wary: true) }
