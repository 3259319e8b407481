// Markers along several rows, from the generator in drawn.stet.

import pointmatch { Index, Options, Point, ScaleRange }
import ./drawn { step, turned }

pub data TooManyMatched { matched: Int, scales: ScaleRange? }
pub data NotFound { search: Int, scales: ScaleRange? }

// A row of length 100, at this y or x.
pub type Road = across(F64) | down(F64)

// Unrelated sets of 40 may match in at most 5 searches of 1,000, and real views are paired in full.
pub fn check_roads(roads: [Road]) {
  for scales in [none, some(ScaleRange { lowest: 1.0, highest: 1.0 })] {
    options = Options { tolerance: 0.1, scales }
    var state = 1, matched = 0
    for search in 0..1000 {
      var index = Index()
      _ = index.add("markers", deal(edit state, roads))
      if not index.find(deal(edit state, roads), options).is_empty() { matched += 1 }
      if search < 100 and not finds_view(index, options) { fail NotFound { search, scales } }
    }

    Console.print("{roads}: {matched} of 1,000 searches matched")
    if matched > 5 { fail TooManyMatched { matched, scales } }
  }
}

fn deal(edit state: Int, roads: [Road]) -> List<Point> {
  List.filled_by(40, at => {
    along = step(edit state, 100_000) / 1000.0
    match roads[at % roads.size] {
      :across(y) => Point { x: along, y }
      :down(x) => Point { x, y: along }
    }
  })
}

fn finds_view(index: Index, options: Options) -> Bool {
  var view = List<Point>()
  for at, point in index.points(0) {
    if at % 3 != 0 { view.push_unique(point) }
  }

  index.find(turned(view), options).first()?.placement.pairs.size == view.size
}
