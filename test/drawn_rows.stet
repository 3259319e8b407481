// Counts false matches between sets of 30 points that each have 20 in a row.

import ./drawn { check_rows }

fn main() { check_rows(30, 20) }
