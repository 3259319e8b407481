// Searches large sets, checks the answers, and prints how long each step took.

import pointmatch { Index, Match, Options, Point, Transform }
import random { Rng }
import /core/point_set { PointSet }
import ./helpers/points { star_field }

data WrongAnswer { search: Text }

// In every set here, points are about this far apart, and the tolerance is 1% of that.
const spacing = 100.0
const camera = Transform(2.0, 1.0, Point { x: 500.0, y: -300.0 })
const options = Options { tolerance: 2.0 }

fn main() {
  var rng = random.new(1)
  search_a_catalog(edit rng)
  search_many_parts(edit rng)
  search_a_large_picture(edit rng)
  search_a_grid(edit rng)
}

fn search_a_catalog(edit rng: Rng) {
  stars = star_field(edit rng, 1_000_000)
  index = timed_index("a million stars", [stars])
  corner = Point { x: 40_000.0, y: 70_000.0 }
  visible =
    stars.filter(star => (star - corner - 350.0).max_abs_component() < 350.0 and rng.chance(0.7))
  clutter = star_field(edit rng, 49)[..12].map(point => corner + point)
  check("a view of {visible.size} stars", index, observe(edit rng, visible + clutter), matches => {
    [found] = matches else return false
    merged = PointSet(stars, 2.0 * options.tolerance / found.placement.transform.scale())
    found.placement.pairs.map(pair => stars[pair.reference]) == visible
      and found.coverage == F64(visible.size) / F64(merged.member_count())
  })

  check(
    "a view of other stars",
    index,
    observe(edit rng, star_field(edit rng, 50)),
    matches => matches.is_empty(),
  )
}

fn search_many_parts(edit rng: Rng) {
  parts = List.filled_by(20_000, _ => star_field(edit rng, 10))
  index = timed_index("20,000 parts", parts)
  check("8 holes of one part", index, observe(edit rng, parts[12_345][..8]), matches => {
    matches.map(found => (found.reference, found.coverage)) == [(12_345, 0.8)]
  })
}

fn search_a_large_picture(edit rng: Rng) {
  markers = star_field(edit rng, 10).map(point => point + 9000.0)
  picture = markers + star_field(edit rng, 100_000)
  index = timed_index("10 markers, and 100,000 points around them", [markers, picture])
  check("all those points", index, observe(edit rng, picture), matches => {
    matches.map(found => found.placement.pairs.size) == [100_010, 10]
      and matches.all(found => found.coverage == 1.0)
  })
}

// A grid is the worst case, since every triangle has the same shape as a great many others.
fn search_a_grid(edit rng: Rng) {
  holes = List.filled_by(400, i => Point { x: F64(i % 20), y: F64(i / 20) } * spacing)
  index = timed_index("a grid of 20 by 20", [holes])
  check("the same grid", index, observe(edit rng, holes), matches => {
    matches.size == 1
      and matches[0].alternatives.count(other => other.placement.pairs.size == 400) == 3
  })
}

fn observe(edit rng: Rng, points: [Point]) -> List<Point> {
  points.map(point => camera.apply(point) + Point { x: rng.float(), y: rng.float() } - 0.5)
}

fn timed_index(title: Str, references: [List<Point>]) -> Index {
  start = Clock.monotonic()
  var index = Index()
  for number, points in references { _ = index.add("{number}", points) }
  Console.print("indexed {title} in {(Clock.monotonic() - start).ms()} ms")
  index
}

fn check(search: Str, index: Index, observed: [Point], is_right: fn([Match]) -> Bool) {
  start = Clock.monotonic()
  matches = index.find(observed, options)
  Console.print("  searched {search} in {(Clock.monotonic() - start).ms()} ms")
  if not is_right(matches) { fail WrongAnswer { search } }
}
