// Checks the odds of luck at a known scale, in the largest sets that are swept.
// It takes about ten minutes. To run it:
//     stet build slow/luck_large_sets_with_range.stet -o tmp/luck && tmp/luck

import pointmatch { Index, Options, ScaleRange }
import /test/helpers/drawn { TooManyMatched, check_rows, draw, turned }

import /test/helpers/unrelated { Field, check_luck }

const scales = ScaleRange { lowest: 1.0, highest: 1.0 }

fn main() {
  (few, many) = (Field { count: 20, side: 4472.0 }, Field { count: 2000, side: 4472.0 })
  check_luck(few, many, 1000, may_be_wary: true, scales: scales)
  check_luck(many, few, 1000, may_be_wary: true, scales: scales)
  for tolerance in [1.0, 0.1] { check_rows(60, 30, scales, tolerance) }

  var matched = 0
  for seed in 1..=1000 {
    points = draw(seed, 2020)
    var index = Index()
    _ = index.add("unrelated", points[20..])
    matches = index.find(turned(points[..20]), Options { tolerance: 0.1, scales })
    if not matches.is_empty() { matched += 1 }
  }

  Console.print("20 against 2,000 at whole numbers: {matched} of 1,000 searches matched")
  if matched > 5 { fail TooManyMatched { in_row: 0, matched } }
}
