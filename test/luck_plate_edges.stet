// Counts false matches between holes along the four edges of a plate.

import ./helpers/roads { check_roads }

fn main() {
  check_roads([:across(0.0), :down(0.0), :across(100.0), :down(100.0)])
}
