// Checks the odds of luck at a known scale, in the largest sets that are swept.
// It takes about ten minutes. To run it:
//     stet build slow/luck_large_sets_with_range.stet -o tmp/luck && tmp/luck

import pointmatch { Options, ScaleRange }
import /test/helpers/drawn { draw, turned }
import /test/helpers/false_matches { check_luck, check_rounded_row, check_seldom_match }
import /test/helpers/fields { Field }
import /test/helpers/searches { find }

const scales = ScaleRange { lowest: 1.0, highest: 1.0 }

fn main() {
  (few, many) = (Field { count: 20, side: 4472.0 }, Field { count: 2000, side: 4472.0 })
  check_luck(few, many, 1000, may_be_wary: true, scales: scales)
  check_luck(many, few, 1000, may_be_wary: true, scales: scales)
  for tolerance in [1.0, 0.1] { check_rounded_row(60, 30, scales, tolerance) }

  check_seldom_match("20 against 2,000 at whole numbers", 1000, seed => {
    points = draw(seed, 2020)
    find(points[20..], turned(points[..20]), Options { tolerance: 0.1, scales })
  })
}
