// Counts false matches between holes along the four edges of a plate.

import ./helpers/false_matches { check_plan }

fn main() { check_plan(:edges) }
