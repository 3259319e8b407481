// Times a view of a star catalog with close specks, against one with as many scattered specks.

import pointmatch { Index, Options, Point, ScaleRange }
import ./drawn { draw }

pub data TooSlow { specks: Text, micros: Int, usual: Int }
pub data WrongMatch { specks: Text }

// The view is a square, which has its corner in the middle of the catalog.
pub const view_side = 600

pub type Sky { index: Index, corner: Point, stars: List<Point> }

// Stars are about 100 tolerances apart if there's one for each 10,000 of the area.
pub fn Sky.new(count: Size, side: Int) -> Sky {
  (catalog, corner) = (draw(1, count, side), Point { x: F64(side / 2), y: F64(side / 2) })
  var index = Index()
  _ = index.add("stars", catalog)
  stars = catalog.filter(star => {
    0.0 <= star.x - corner.x < F64(view_side) and 0.0 <= star.y - corner.y < F64(view_side)
  })

  Sky { index, corner, stars }
}

// The `specks` are measured from the view's corner.
pub fn Sky.check(self, name: Str, specks: [Point], scales: ScaleRange? = none) {
  // The best of a few tries allows for a busy machine.
  var micros = Int.max_value(), usual = Int.max_value()
  for _ in 0..3 {
    micros = min(micros, @time(name, specks, scales))
    usual = min(usual, @time("scattered", draw(1, specks.size, view_side), scales))
    if micros / 3 <= usual { break }
  }

  Console.print("{name}: {micros / 1000} ms, against {usual / 1000} ms")
  if micros / 3 > usual { fail TooSlow { specks: name, micros, usual } }
}

fn Sky.time(self, name: Str, specks: [Point], scales: ScaleRange?) -> Int {
  observed = @stars + specks.map(speck => @corner + speck)
  start = Clock.monotonic()
  matches = @index.find(observed, Options { tolerance: 1.0, scales })
  micros = (Clock.monotonic() - start).micros()

  is_right = matches is [found]
    and found.placement.pairs.map(pair => @index.points(0)[pair.reference]) == @stars
  if not is_right { fail WrongMatch { specks: name } }
  micros
}
