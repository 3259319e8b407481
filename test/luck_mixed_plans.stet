// Unrelated sets with up to four rows seldom match, and real views of them are found.

import pointmatch { Options }
import random { Rng }
import ./helpers/rows { Plan, Rows, finds_view, match_unrelated, ranges }

data TooManyMatched { matched: Int }
data NotFound { rows: Rows, search: Int }

fn main() {
  var rng = random.new(1), matched = 0
  for search in 0..2000 {
    rows = any_rows(edit rng)
    tolerance = if rows.is_whole and rng.chance(0.5) { 0.1 } else { 1.0 }
    options = Options { tolerance, scales: ranges[rng.below(ranges.size)] }
    observed = Rows { ..rows, count: rng.between(8, 40) }
    if not match_unrelated(edit rng, rows, observed, options).is_empty() { matched += 1 }

    if search % 10 == 0
        and not finds_view(edit rng, rows, 2 * (rows.count + rows.others) / 3, options) {
      fail NotFound { rows, search }
    }
  }

  Console.print("{matched} of 2,000 searches matched")
  if matched > 10 { fail TooManyMatched { matched } }
}

fn any_rows(edit rng: Rng) -> Rows {
  Rows {
    plan: Plan.all[rng.below(Plan.all.size)],
    count: rng.between(15, 50),
    others: if rng.chance(0.3) { 10 } else { 0 },
    width: if rng.chance(0.3) { 4.0 } else { 0.0 },
    is_whole: rng.chance(0.3),
  }
}
