// A satellite's trail, or a clump of specks, doesn't slow a search of 200,000 stars.

import pointmatch { Point, ScaleRange }
import ./helpers/drawn { draw }
import ./helpers/sky { Sky }

fn main() {
  sky = Sky(200_000, 50_000)
  trail = List.filled_by(20, at => Point { x: 100.0 + 3.0 * F64(at), y: 300.0 })
  clump = draw(1, 40, 20).map(speck => speck + Point { x: 100.0, y: 300.0 })
  for scales in [none, some(ScaleRange { lowest: 1.0, highest: 1.0 })] {
    sky.check("a trail of 20", trail, scales)
    sky.check("a clump of 40", clump, scales)
  }
}
