// Checks that a range of scales doesn't slow a search of sets that are too large to sweep.

import pointmatch { Index, Options, Point, ScaleRange }
import random
import ./helpers/points { star_field }

data TooSlow { search: Text, micros: Int, usual: Int }

fn main() {
  var rng = random.new(1), catalog = Index(), drawing = Index()
  _ = catalog.add("stars", star_field(edit rng, 200_000))
  view = star_field(edit rng, 100)
  for (lowest, highest) in [(1.0, 1.0), (0.5, 2.0), (1e-60, 1e60)] {
    micros = time(catalog, view, ScaleRange { lowest, highest })
    check("a view at {lowest} to {highest}", micros, time(catalog, view, none))
  }

  // A plate that's nearly the right size fits in many patches.
  holes = star_field(edit rng, 2000)
  _ = drawing.add("plate", holes)
  unrelated = time(drawing, star_field(edit rng, 2000), none)
  for factor in [1.0005, 1.001, 1.002, 1.005, 1.02] {
    oversize = holes.map(hole => hole * factor)
    micros = time(drawing, oversize, ScaleRange { lowest: 1.0, highest: 1.0 })
    check("a plate {factor} times as large", micros, unrelated)
  }
}

// The factor allows for a busy machine.
fn check(search: Str, micros: Int, usual: Int) {
  Console.print("{search}: {micros / 1000} ms, against {usual / 1000} ms")
  if micros > 4 * usual { fail TooSlow { search, micros, usual } }
}

fn time(index: Index, observed: [Point], scales: ScaleRange?) -> Int {
  start = Clock.monotonic()
  _ = index.find(observed, Options { tolerance: 1.0, scales })
  (Clock.monotonic() - start).micros()
}
