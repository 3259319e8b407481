// With the default options, unrelated sets that each have a row match in at most 5 searches of
// 1,000.

import pointmatch { Index, Options }
import ./drawn { draw_with_rows }

data TooManyMatched { in_row: Size, matched: Int }

fn main() {
  for (count, in_row) in [(30, 20), (60, 30)] {
    var matched = 0
    for seed in 1..=1000 {
      (reference, observed) = draw_with_rows(seed, count, in_row)
      var index = Index()
      _ = index.add("unrelated", reference)
      if not index.find(observed, Options { tolerance: 1.0 }).is_empty() { matched += 1 }
    }

    Console.print("{in_row} of {count} points in a row: {matched} of 1,000 searches matched")
    if matched > 5 { fail TooManyMatched { in_row, matched } }
  }
}
