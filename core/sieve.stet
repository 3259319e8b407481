// Rules out most places that have no point near them, many times faster than a k-d tree can.

import bitset { BitSet }
import ./transform { Point }

// The cells share 2 to this power bits, of which 2,000 points set under 1%.
const slot_bits = 20

// It marks the cells of a grid that are within reach of a point. They're hashed, so that one
// outlying point doesn't make the grid coarse.
pub type Sieve { cells_per_unit: F64, marked: BitSet }

pub fn Sieve.new(points: [Point], reach: F64) -> Sieve {
  // A cell is wider than a point's reach from side to side, so its corners touch every cell it
  // does.
  var sieve = Sieve { cells_per_unit: 0.49 / reach, marked: BitSet() }

  for point in points {
    for x in [-reach, reach] {
      for y in [-reach, reach] { sieve.marked.add(sieve.slot_of(point + Point { x, y })) }
    }
  }

  sieve
}

// If this is false, no point is within reach of the place.
pub fn Sieve.may_have(self, place: Point) -> Bool { @marked.has(@slot_of(place)) }

fn Sieve.slot_of(self, place: Point) -> Size {
  cell = place * @cells_per_unit
  (column, row) = (u64.wrap(cell.x.to_int_clamped()), u64.wrap(cell.y.to_int_clamped()))
  Int((column *% 0x9e37_79b9_7f4a_7c15 +% row *% 0xc2b2_ae3d_27d4_eb4f) >> (64 - slot_bits))
}
