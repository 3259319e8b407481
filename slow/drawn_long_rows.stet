// Counts false matches between sets of 60 points that each have 30 in a row.
// It takes over a minute: stet build slow/drawn_long_rows.stet -o tmp/rows && tmp/rows

import /test/drawn { check_rows }

fn main() { check_rows(60, 30) }
