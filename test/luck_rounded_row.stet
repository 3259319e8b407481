// Counts false matches between sets of 30 points that each have 20 in a row.

import ./helpers/drawn { check_rows }

fn main() {
  for tolerance in [1.0, 0.1] { check_rows(30, 20, tolerance: tolerance) }
}
