// The range of scales that a caller can hold a search to.

import ./rules
import ./transform { Point }

// In observed units per reference unit. Both ends are included, and they may be equal.
pub data ScaleRange { lowest: F64, highest: F64 }

// Rounding may put a scale outside its range by this share.
const rounding = 1e-12

// Gives a transform's `x_axis` the nearest length in the range, and keeps its direction.
pub fn ScaleRange.confine(self, x_axis: Point) -> Point? {
  claim if result is some(confined) { rules.is_in_range(confined, self) }

  scale = x_axis.length()
  confined = x_axis * (min(max(scale, @lowest), @highest) / scale)

  // No fit is known to fail this, but the prover can't follow rounding in numbers as large as ours.
  is_in_range = @lowest * (1.0 - rounding) <= confined.length() <= @highest * (1.0 + rounding)
  if is_in_range { confined } else { none }
}

// Whether a scale in the range brings a reference's length within `slack` of an observed one.
pub fn ScaleRange.relates(self, reference: F64, observed: F64, slack: F64) -> Bool {
  @lowest * reference - slack <= observed <= @highest * reference + slack
}
