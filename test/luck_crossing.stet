// Counts false matches between markers along two crossing roads.

import ./helpers/false_matches { check_plan }

fn main() { check_plan(:cross) }
