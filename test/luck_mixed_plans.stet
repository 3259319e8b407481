// Unrelated sets with up to four rows seldom match, and real views of them are found.

import math { tau }
import pointmatch { Index, Match, Options, Point, ScaleRange, Transform }
import random { Rng }
import ./helpers/false_matches { check_seldom_match }
import ./helpers/points { in_square }
import ./helpers/rows { Plan, Rows }
import ./helpers/searches { find }

data NotFound { rows: Rows, search: Int }

const ranges: List<ScaleRange?> = [
  none,
  ScaleRange { lowest: 1.0, highest: 1.0 },
  ScaleRange { lowest: 0.996, highest: 1.004 },
  ScaleRange { lowest: 0.5, highest: 2.0 },
]

fn main() {
  var rng = random.new(1)
  check_seldom_match("rows of any plan", 2000, search => {
    rows = any_rows(edit rng)
    tolerance = if rows.is_whole and rng.chance(0.5) { 0.1 } else { 1.0 }
    options = Options { tolerance, scales: ranges[rng.below(ranges.size)] }
    matches = match_unrelated(edit rng, rows, Rows { ..rows, count: rng.between(8, 40) }, options)
    if search % 10 == 1
        and not finds_view(edit rng, rows, 2 * (rows.count + rows.others) / 3, options) {
      fail NotFound { rows, search }
    }

    matches
  })
}

fn any_rows(edit rng: Rng) -> Rows {
  Rows {
    plan: Plan.all[rng.below(Plan.all.size)],
    count: rng.between(15, 50),
    others: if rng.chance(0.3) { 10 } else { 0 },
    width: if rng.chance(0.3) { 4.0 } else { 0.0 },
    is_whole: rng.chance(0.3),
  }
}

// Searches two unrelated sets that have the same rows.
fn match_unrelated(
  edit rng: Rng,
  reference: Rows,
  observed: Rows,
  options: Options,
) -> List<Match> {
  lines_seed = rng.below(1_000_000)
  points = reference.draw(edit rng, lines_seed)
  find(points, seen(edit rng, observed.draw(edit rng, lines_seed), 0.0), options)
}

// Whether a view of `count` of a set's points, with noise of up to half the tolerance, is found.
fn finds_view(edit rng: Rng, rows: Rows, count: Size, options: Options) -> Bool {
  var index = Index(), points = rows.draw(edit rng, rng.below(1_000_000))
  _ = index.add("real", points)
  rng.shuffle(edit points)
  matches = index.find(seen(edit rng, points[..count], 0.7 * options.tolerance), options)
  matches.any(found => 10 * found.placement.pairs.size >= 8 * count)
}

fn seen(edit rng: Rng, points: [Point], noise: F64) -> List<Point> {
  camera = Transform(1.0, tau * rng.float(), Point { x: 70.0, y: -30.0 })
  points.map(point => camera.apply(point) + in_square(edit rng, noise))
}
