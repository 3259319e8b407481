// Counts how often unrelated points match, and holds that against what README.md says.

import pointmatch { Index, Match, Options, Point, ScaleRange }
import random
import ./drawn { draw_with_rows, turned }
import ./fields { Field }
import ./rows { Plan }
import ./searches { exactly_one, find }

pub data TooManyMatched { sets: Text, matched: Int, searches: Size }

// Calls `search` with each number from 1 to `searches`. It may match at most 5 times in 1,000.
pub fn check_seldom_match<E>(sets: Str, searches: Size, search: fn(Int) -> List<Match> fails E) {
  var matched = 0
  for number in 1..=searches {
    if not search(number).is_empty() { matched += 1 }
  }

  Console.print("{sets}: {matched} of {searches} searches matched")
  if 1000 * matched > 5 * searches { fail TooManyMatched { sets, matched, searches } }
}

// Sets of `count` points at whole numbers, that each have `in_row` on one line.
pub fn check_rounded_row(
  count: Size,
  in_row: Size,
  scales: ScaleRange? = none,
  tolerance: F64 = 1.0,
) {
  check_seldom_match("{in_row} of {count} points in a row", 1000, seed => {
    (reference, observed) = draw_with_rows(seed, count, in_row)
    find(reference, observed, Options { tolerance, scales })
  })
}

pub data ViewNotFound { plan: Plan, search: Int, scales: ScaleRange? }

// Sets of 40 markers along a plan's rows. Real views of the first 100 have to be paired in full.
pub fn check_plan(plan: Plan) {
  for options in [Options { tolerance: 0.1 }, exactly_one] {
    var state = 1
    check_seldom_match("{plan}", 1000, search => {
      markers = plan.deal(edit state, 40)
      if search <= 100 and not finds_two_thirds(markers, options) {
        fail ViewNotFound { plan, search, scales: options.scales }
      }

      find(markers, plan.deal(edit state, 40), options)
    })
  }
}

fn finds_two_thirds(markers: [Point], options: Options) -> Bool {
  var view = List<Point>()
  for number, marker in markers {
    if number % 3 != 0 { view.push_unique(marker) }
  }

  find(markers, turned(view), options).first()?.placement.pairs.size == view.size
}

pub data WrongRate { significance: Int, matched: Int, searches: Int }

// Fails if searches match at over four times the rate that a significance stands for. Unless it
// `may_be_wary`, it also fails at under a tenth of that, since a wary estimate drops real matches.
pub fn check_luck(
  reference: Field,
  observed: Field,
  searches: Size,
  allow_mirror: Bool = false,
  may_be_wary: Bool = false,
  scales: ScaleRange? = none,
) {
  options = Options { tolerance: 1.0, min_significance: 1.0, allow_mirror, scales }
  var rng = random.new(1), index = Index(), significances = List<F64>()
  for search in 0..searches {
    // A large reference is slow to index, and has enough variety to be used again.
    if search % reference.count.ceil_div(100) == 0 {
      index = Index()
      _ = index.add("unrelated", reference.draw(edit rng))
    }

    matches = index.find(observed.draw(edit rng), options)
    if matches.map(found => found.significance).max() is some(best) { significances.push(best) }
  }

  Console.print("{observed} against {reference}:")
  if scales is some(range) {
    Console.print("  at scales from {range.lowest} to {range.highest},")
  }

  for significance in 1..=3 {
    matched = significances.count(best => best >= F64(significance))
    Console.print("  {matched} of {searches} searches matched at significance {significance}")

    // Only at 1 are there enough matches to tell a low rate from none.
    expected = F64(searches) / F64(10).powi(significance)
    is_wary = significance == 1 and F64(matched) < 0.1 * expected
    if F64(matched) > 4.0 * expected or (is_wary and not may_be_wary) {
      fail WrongRate { significance, matched, searches }
    }
  }
}
