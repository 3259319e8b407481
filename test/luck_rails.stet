// Counts false matches between holes along two rails.

import ./helpers/roads { check_roads }

fn main() { check_roads([:across(0.0), :across(40.0)]) }
