// Counts false matches between sets of 60 points that each have 30 in a row.
// It takes over a minute. To run it:
//     stet build slow/luck_long_rounded_row.stet -o tmp/rows && tmp/rows

import /test/helpers/drawn { check_rows }

fn main() { check_rows(60, 30) }
