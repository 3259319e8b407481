// Makes thousands of searches of unrelated points, to check the odds that a significance gives.

import ./helpers/false_matches { check_luck }
import ./helpers/fields { Field }

fn main() {
  even = Field { count: 20, side: 400.0 }
  check_luck(even, even, 5000)
  check_luck(even, even, 3000, allow_mirror: true)
  check_luck(even, Field { ..even, sightings: 10, blur: 1.5 }, 1000)

  clustered = Field { ..even, shape: :clustered }
  check_luck(clustered, clustered, 2000)
}
