// Checks the odds of luck where one set is large, which is where the estimate is most hopeful.
// It takes a few minutes. To run it:
//     stet build slow/luck_large_sets.stet -o tmp/luck && tmp/luck

import /test/helpers/false_matches { check_luck }
import /test/helpers/fields { Field }

fn main() {
  check_luck(Field { count: 10_000, side: 10_000.0 }, Field { count: 40, side: 600.0 }, 6000)
  check_luck(Field { count: 10, side: 300.0 }, Field { count: 300, side: 1700.0 }, 20_000)
}
