// Counts false matches between sets of 60 points that each have 30 in a row.

import ./drawn { check_rows }

fn main() { check_rows(60, 30) }
