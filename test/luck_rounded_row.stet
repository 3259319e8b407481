// Counts false matches between sets of 30 points that each have 20 in a row.

import ./helpers/false_matches { check_rounded_row }

fn main() {
  for tolerance in [1.0, 0.1] { check_rounded_row(30, 20, tolerance: tolerance) }
}
