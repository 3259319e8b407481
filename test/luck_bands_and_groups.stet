// Checks the odds of luck on layouts that lie between those of luck_scattered.stet.

import ./helpers/false_matches { check_luck }
import ./helpers/fields { Field }

fn main() {
  // Rows and rings of every width, from about the tolerance up toward an area.
  for blur in [4.0, 8.0, 20.0, 60.0] {
    check(Field { shape: :row, count: 20, side: 2000.0, blur })
    check(Field { shape: :ring, count: 20, side: 300.0, blur })
  }

  // Tight groups of every size.
  for sightings in 2..=9 {
    check(Field { count: 20 / sightings, side: 4000.0, sightings, blur: 60.0 })
  }

  // A reference that lists each point three times, from a hair to a tolerance apart.
  even = Field { count: 20, side: 400.0 }
  for blur in [0.001, 0.1, 1.0] {
    check_luck(Field { ..even, sightings: 3, blur }, even, 1000, may_be_wary: true)
  }
}

fn check(field: Field) { check_luck(field, field, 1000, may_be_wary: true) }
