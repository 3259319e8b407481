// Two boards with far apart groups of holes come back whole, at every turn.

import pointmatch { Index, Options, Point, ScaleRange }
import ./helpers/drawn { photograph, two_groups }

data WrongTurns { board: Text, turns: List<Int> }

fn main() {
  for scales in [none, some(ScaleRange { lowest: 1.0, highest: 1.0 })] {
    for gap in [500.0, 1000.0] { check("groups {gap} apart", two_groups(gap), scales) }
    check("two connectors", two_connectors(), scales)
  }
}

fn two_connectors() -> List<Point> {
  pins = List.filled_by(20, at => Point { x: F64(at / 2), y: F64(at % 2) })
  pins + pins.map(pin => Point { x: 100.0 - pin.y, y: pin.x })
}

fn check(board: Str, holes: [Point], scales: ScaleRange?) {
  var index = Index(), turns = List<Int>()
  _ = index.add(board, holes)
  for degrees in 1..=89 {
    matches = index.find(photograph(holes, degrees), Options { tolerance: 0.1, scales })
    is_whole = matches is [found]
      and found.placement.pairs.count(pair => pair.reference == pair.observed) == holes.size
    if not is_whole { turns.push(degrees) }
  }

  if not turns.is_empty() { fail WrongTurns { board, turns } }
}
