// At a known scale, six drawn marks of a thousand are found, and unrelated ones aren't.

import pointmatch { Options, ScaleRange }
import ./helpers/drawn { draw, draw_survey, turned }
import ./helpers/false_matches { check_seldom_match }
import ./helpers/searches { find }

data NotFound { seed: Int, scales: ScaleRange }

fn main() {
  for scales in [
    ScaleRange { lowest: 1.0, highest: 1.0 },
    ScaleRange { lowest: 0.996, highest: 1.004 },
  ] {
    for seed in 1..=100 { check_survey(seed, scales) }
    check_unrelated(scales)
  }

  check_unrelated(ScaleRange { lowest: 0.5, highest: 2.0 })
}

fn check_survey(seed: Int, scales: ScaleRange) {
  (marks, view) = draw_survey(seed)
  options = Options { tolerance: 0.1, scales }
  for matches in [find(marks, view, options), find(view, marks, options)] {
    first = matches.first() else fail NotFound { seed, scales }
    pairs = first.placement.pairs.map(pair => (pair.reference, pair.observed))
    if pairs != [(0, 0), (1, 1), (2, 2), (3, 3), (4, 4), (5, 5)] { fail NotFound { seed, scales } }
  }
}

fn check_unrelated(scales: ScaleRange) {
  check_seldom_match("{scales}", 1000, seed => {
    points = draw(seed, 208)
    find(points[..200], turned(points[200..]), Options { tolerance: 1.0, scales })
  })
}
