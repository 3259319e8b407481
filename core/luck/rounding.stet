// Tells whether a set's coordinates were rounded, to whole numbers or a few decimal places.

import ../point_set { PointSet }

const steps = [1.0, 0.1, 0.01, 1e-3, 1e-4, 1e-5, 1e-6]
const sample_size = 16

// A grid that's coarser than this many tolerances is part of a design, and isn't rounding.
const coarsest_step = 100.0

// The step of the grid that most of the set is on, however that's turned. The set may have been
// rounded in its own units, or in the other set's, of which one is `other_unit` long.
pub fn rounding_step(set: PointSet, tolerance: F64, other_unit: F64) -> F64? {
  sample = set.sample(sample_size).map(id => set.points[id])
  var squares = List<F64>()
  for at in 1..sample.size { squares.push((sample[at] - sample[at - 1]).length_squared()) }

  (steps.list() + steps.map(step => step * other_unit))
    .filter(step => step <= coarsest_step * tolerance)
    .filter(step => 2 * squares.count(square => is_whole(square / (step * step))) > squares.size)
    .max()
}

fn is_whole(number: F64) -> Bool { number > 0.5 and (number - number.round()).abs() < 1e-3 }
