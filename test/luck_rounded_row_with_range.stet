// Counts false matches between rows at whole numbers, at the scale where their grids agree.

import pointmatch { ScaleRange }
import ./helpers/false_matches { check_rounded_row }

fn main() {
  for tolerance in [1.0, 0.1] {
    check_rounded_row(30, 20, ScaleRange { lowest: 1.0, highest: 1.0 }, tolerance)
    check_rounded_row(20, 14, ScaleRange { lowest: 0.996, highest: 1.004 }, tolerance)
  }
}
