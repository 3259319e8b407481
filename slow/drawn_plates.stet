// Refuses more oversize plates than test/drawn_plates.stet has time for.
// It takes over a minute: stet build slow/drawn_plates.stet -o tmp/plates && tmp/plates

import /test/plates { refuse_oversize }

fn main() {
  for number in 4..=20 { refuse_oversize(number) }
}
