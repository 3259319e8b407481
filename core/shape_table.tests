import ./point_set { PointSet }
import /test/helpers/points { at }

// Polls a table whose base from point 0 to point 1 has the shapes (0.2, 0.3) and (0.5, -0.1).
// Each candidate comes back as its base, whether it's mirrored, and its votes.
fn polled(shapes: [Point], allow_mirror: Bool = false) -> List<(Base, Bool, F64)> {
  set = PointSet([at(0.0, 0.0), at(10.0, 0.0), at(2.0, 3.0), at(5.0, -1.0)])
  var shape_table = ShapeTable()
  shape_table.add(7, Triangles(set, 3))

  var tally = shape_table.new_tally()
  candidates = shape_table.poll(shapes, 0.02, allow_mirror, Set(), edit tally)
  expect tally == shape_table.new_tally()
  expect candidates.all(found => shape_table.reference_of(found) == 7)
  candidates.map(
    found => (shape_table.base_of(found), found.is_mirrored, F64(found.votes).round_to(2))
  )
}

const forward = Base { from: 0, to: 1 }
const backward = Base { from: 1, to: 0 }

test "triangles that suggest the same transform add up their votes" {
  expect polled([at(0.2, 0.3)]) == [(forward, false, 1.0)]
  expect polled([at(0.2, 0.3), at(0.5, 0.8), at(0.5, -0.1)]) == [(forward, false, 2.0)]
}

test "a base is found from either end" {
  expect polled([at(0.8, -0.3), at(0.5, 0.1)]) == [(backward, false, 2.0)]
}

test "a mirror image gets votes only if that's allowed" {
  expect polled([at(0.2, -0.3)]).is_empty()
  expect polled([at(0.2, -0.3)], true) == [(forward, true, 1.0)]
}

test "a vote reaches into the next cell, and weakens with distance" {
  expect polled([at(0.216, 0.3)]) == [(forward, false, 0.68)]
  expect polled([at(0.2, 0.284)]) == [(forward, false, 0.68)]
  expect polled([at(0.216, 0.284)]).is_empty()
}

test "a skipped reference gets no votes, and the others get theirs" (is_skipped: [Bool; 4]) {
  set = PointSet([at(0.0, 0.0), at(10.0, 0.0), at(2.0, 3.0)])
  var shape_table = ShapeTable()
  references: List<Size> = [0, 1, 2, 3]
  for reference in references { shape_table.add(reference, Triangles(set, 2)) }

  var tally = shape_table.new_tally()
  skipped = Set.of(references.filter(reference => is_skipped[reference]))
  candidates = shape_table.poll([at(0.2, 0.3)], 0.02, false, skipped, edit tally)
  voted = candidates.map(found => shape_table.reference_of(found))
  expect voted == references.filter(reference => not is_skipped[reference])
}
