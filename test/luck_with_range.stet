// Checks the odds of luck where a search is held to a range of scales.

import pointmatch { ScaleRange }
import ./helpers/false_matches { check_luck }
import ./helpers/fields { Field }

fn main() {
  even = Field { count: 20, side: 400.0 }
  for (lowest, highest) in [(1.0, 1.0), (0.996, 1.004), (0.95, 1.05), (0.5, 2.0)] {
    scales = ScaleRange { lowest, highest }
    for field in [
      even,
      Field { ..even, shape: :clustered },
      Field { shape: :row, count: 20, side: 2000.0 },
      Field { shape: :row, count: 12, side: 1000.0, others: 8 },
      Field { shape: :ring, count: 20, side: 300.0 },
    ] {
      check_luck(field, field, 1000, may_be_wary: true, scales: scales)
    }
  }
}
