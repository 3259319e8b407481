// The range of scales that a caller can hold a search to.

import ./rules
import ./transform { Point }

// In observed units per reference unit. Both ends are included, and they may be equal.
pub data ScaleRange { lowest: F64, highest: F64 }

// Rounding may put a scale outside its range by this share.
const rounding = 1e-12

// A narrow range is at most 1% wide, with room for rounding.
internal fn ScaleRange.is_narrow(self) -> Bool { @highest <= 1.01 * @lowest * (1.0 + rounding) }

// Gives a transform's `x_axis` the nearest length in the range, and keeps its direction.
internal fn ScaleRange.confine(self, x_axis: Point) -> Point? {
  claim if result is some(confined) { rules.is_in_range(confined, self) }

  scale = x_axis.length()
  confined = x_axis * (min(max(scale, @lowest), @highest) / scale)

  // No fit is known to fail this, but the prover can't follow rounding in numbers as large as ours.
  is_in_range = @lowest * (1.0 - rounding) <= confined.length() <= @highest * (1.0 + rounding)
  if is_in_range { confined } else { none }
}

// The scales that undo these.
internal fn ScaleRange.inverse(self) -> ScaleRange {
  ScaleRange { lowest: 1.0 / @highest, highest: 1.0 / @lowest }
}

pub data Lengths { shortest: F64, longest: F64 }

// What these scales can make of a length that may be off by `slack`.
internal fn ScaleRange.stretch(self, length: F64, slack: F64) -> Lengths {
  Lengths { shortest: @lowest * max(length - slack, 0.0), longest: @highest * (length + slack) }
}
