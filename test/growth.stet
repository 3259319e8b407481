// Checks that a search takes time in proportion to its input, and not to its square.

import pointmatch { Index, Options, Point }
import random
import ./helpers/points { star_field }

data TooSlow { search: Text, factor: Int }
data NotFound { search: Text }

fn main() {
  var rng = random.new(1)
  markers = star_field(edit rng, 10)
  check_growth("compact markers", markers, [])
  check_growth("one far marker", markers, [Point { x: 9000.0, y: 9000.0 }])
  check_growth("a tight group", markers, star_field(edit rng, 4).map(point => point / 100.0))
  for gap in [3000.0, 1e9] {
    for count in [1, 10] {
      others = star_field(edit rng, count).map(point => point + Point { x: gap, y: 0.0 })
      check_growth("{count} more at {gap}", markers, others)
    }
  }
}

// Sixteen times the points should take about 16 times as long, where a square would take 256.
fn check_growth(search: Str, markers: [Point], others: [Point]) {
  var index = Index()
  _ = index.add(search, markers + others)
  var small = 0
  for _ in 0..16 { small += micros_to_find(search, index, markers, 1000) }
  large = micros_to_find(search, index, markers, 16_000)
  factor = 16 * large / small
  Console.print("{search}: {large / 1000} ms, which is {factor} times as long")
  if factor > 64 { fail TooSlow { search, factor } }
}

fn micros_to_find(search: Str, index: Index, markers: [Point], clutter: Size) -> Int {
  var rng = random.new(2)
  picture = markers + star_field(edit rng, clutter)
  start = Clock.monotonic()
  matches = index.find(picture, Options { tolerance: 1.0 })
  if not matches.any(found => found.placement.pairs.size >= markers.size) {
    fail NotFound { search }
  }

  (Clock.monotonic() - start).micros()
}
