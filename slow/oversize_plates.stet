// Refuses more oversize plates than test/oversize_plates.stet has time for.
// It takes over a minute. To run it:
//     stet build slow/oversize_plates.stet -o tmp/plates && tmp/plates

import /test/helpers/plates { refuse_oversize }

fn main() {
  for number in 4..=20 { refuse_oversize(number) }
}
