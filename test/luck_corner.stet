// Counts false matches between markers along two roads that meet.

import ./helpers/roads { check_roads }

fn main() { check_roads([:across(0.0), :down(0.0)]) }
