// Short ways to run a search, and to read its answer.

import pointmatch { Index, Match, Options, Pair, Placement, Point, ScaleRange }

pub const exactly_one = between(1.0, 1.0)

// The default options, with a range of scales.
pub fn between(lowest: F64, highest: F64, tolerance: F64 = 0.1) -> Options {
  Options { tolerance, scales: ScaleRange { lowest, highest } }
}

// Searches for one reference.
pub fn find(reference: [Point], observed: [Point], options: Options) -> List<Match> {
  var index = Index()
  _ = index.add("pattern", reference)
  index.find(observed, options)
}

// Each pair as its reference point's position and its observed point's.
pub fn ids(pairs: [Pair]) -> List<(Size, Size)> {
  pairs.map(pair => (pair.reference, pair.observed))
}

// A match's own placement, and then those of its alternatives.
pub fn placements_of(found: Match) -> List<Placement> {
  [found.placement] + found.alternatives.map(other => other.placement)
}
