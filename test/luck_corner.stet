// Counts false matches between markers along two roads that meet.

import ./helpers/false_matches { check_plan }

fn main() { check_plan(:corner) }
