// Helpers that only tests need. Those that the scripts use too are in test/helpers/.

import pointmatch { Match, Pair, Transform }
import /core/findings { Finding }
import /core/placement { Placement, Scene }
import /core/transform { distance }
import /test/helpers/points { at }

pub fn only(matches: [Match]) -> Match {
  expect matches.size == 1
  matches[0]
}

// Pairs the first `count` points of each set in order, without moving them.
pub fn in_order(scene: Scene, count: Size) -> Placement {
  pairs = List.filled_by(count, id => {
    error = distance(scene.reference.points[id], scene.observed.points[id])
    Pair { reference: id, observed: id, error }
  })

  Placement { transform: Transform(1.0, 0.0, at(0.0, 0.0)), pairs }
}

// Pairs each of these observed points with the reference point that's `offset` further on.
pub fn pairs_of(observed: [Size], offset: Size = 0) -> List<Pair> {
  observed.map(id => Pair { reference: id + offset, observed: id, error: 0.0 })
}

pub fn finding_of(observed: [Size], offset: Size = 0) -> Finding {
  transform = Transform(1.0, 0.0, at(0.0, 0.0))
  placement = Placement { transform, pairs: pairs_of(observed, offset) }
  Finding { reference: 7, placement, distinct_count: observed.size, significance: 5.0 }
}
