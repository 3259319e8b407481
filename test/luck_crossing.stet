// Counts false matches between markers along two crossing roads.

import ./helpers/roads { check_roads }

fn main() { check_roads([:across(50.0), :down(50.0)]) }
