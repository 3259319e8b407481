// Counts false matches between holes along two rails.

import ./helpers/false_matches { check_plan }

fn main() { check_plan(:rails) }
