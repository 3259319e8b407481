// Recognizes the parts on a workbench by the holes that a camera saw.

import pointmatch { Index, Match, Options, Point }

fn points(coordinates: [(F64, F64)]) -> List<Point> { coordinates.map(((x, y)) => Point { x, y }) }

fn main() {
  // The drawings, in millimeters.
  var index = Index()
  _ = index.add("bracket", points([(0, 0), (40, 0), (55, 20), (30, 45), (5, 30), (22, 14)]))
  _ = index.add("cover", points([(0, 0), (60, 0), (60, 35), (0, 35)]))
  _ = index.add("hinge", points([(0, 0), (70, 5), (12, 18), (45, 31), (80, 60)]))

  // The picture, in pixels. One of the bracket's holes is hidden, and there are two specks of dirt.
  bracket = points([(203.8, 160.2), (213.0, 234.3), (110.6, 261.9), (67.9, 185.5), (136.1, 169.2)])
  cover = points([(400.1, 299.9), (569.0, 238.5), (605.2, 337.0), (435.8, 398.8)])
  dirt = points([(160.0, 215.0), (330.0, 90.0)])

  for found in index.find(bracket + cover + dirt, Options { tolerance: 1.0 }) { describe(found) }
}

fn describe(found: Match) {
  transform = found.placement.transform
  degrees = transform.angle().to_degrees()
  Console.print(
    "{found.name}: {transform.scale().to_fixed(2)} px/mm, turned {degrees.round()} degrees"
  )
  for pair in found.placement.pairs {
    Console.print(
      "  hole {pair.reference} is point {pair.observed}, {pair.error.to_fixed(2)} px off"
    )
  }

  // Look at these before you trust the pairs or the transform.
  for other in found.alternatives {
    other_degrees = other.placement.transform.angle().to_degrees()
    Console.print("  warning: it also fits {other.symmetry}, at {other_degrees.round()} degrees")
  }
}
