// Counts false matches between sets of 60 points that each have 30 in a row.
// It takes over a minute. To run it:
//     stet build slow/luck_long_rounded_row.stet -o tmp/rows && tmp/rows

import /test/helpers/false_matches { check_rounded_row }

fn main() { check_rounded_row(60, 30) }
