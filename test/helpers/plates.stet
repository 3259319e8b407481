// Plates of 1,000 holes, and searches for them at a known scale.

import pointmatch { Index, Match, Options, Point, ScaleRange }
import ./drawn { draw }

pub data WrongMatches { view: Text, pair_counts: List<Size> }

const exactly_one = between(1.0, 1.0)

pub fn refuse_oversize(number: Int) {
  holes = plate(number)
  seen = times(holes, 1.005)
  expect_none("plate {number} twice", find(holes, twice(seen)))
  expect_none("plate {number} twice in both sets", find(twice(holes), twice(seen)))

  thrice = seen + shifted(seen, 0.03, 0.0) + shifted(seen, 0.0, 0.03)
  expect_none("plate {number} three times", find(holes, thrice))
}

pub fn expect_none(view: Str, matches: [Match]) {
  if not matches.is_empty() { fail wrong(view, matches) }
}

// There has to be just one match.
pub fn check(view: Str, matches: [Match], is_right: fn(Match) -> Bool) {
  if not (matches is [found] and is_right(found)) { fail wrong(view, matches) }
}

fn wrong(view: Str, matches: [Match]) -> WrongMatches {
  WrongMatches { view, pair_counts: matches.map(found => found.placement.pairs.size) }
}

pub fn find(reference: [Point], observed: [Point], options: Options = exactly_one) -> List<Match> {
  var index = Index()
  _ = index.add("plate", reference)
  index.find(observed, options)
}

pub fn between(lowest: F64, highest: F64) -> Options {
  Options { tolerance: 0.1, scales: ScaleRange { lowest, highest } }
}

pub fn plate(number: Int) -> List<Point> { draw(number, 1000, 300_000).map(hole => hole / 1000.0) }

pub fn times(points: [Point], factor: F64) -> List<Point> { points.map(point => point * factor) }

pub fn twice(points: [Point]) -> List<Point> { points.list() + shifted(points, 0.001, 0.0) }

pub fn shifted(points: [Point], x: F64, y: F64) -> List<Point> {
  points.map(point => point + Point { x, y })
}
