// Turns a search's findings into the matches that a caller gets.

import ./findings { Finding }
import ./placement { Placement }

// One appearance of a reference among the observed points.
pub data Match {
  // The number that `Index.add` returned, and the name that it was given.
  reference: Size,
  name: Text,
  placement: Placement,
  // At n, about one search of unrelated points in 10^n would find as good a match, or fewer.
  significance: F64,
}

// Returns the matches with the best first. `names` has each reference's name.
pub fn gather(take findings: List<Finding>, names: [Text]) -> List<Match> {
  findings.sort_by(finding => finding.rank())
  findings.map(finding => {
    Finding { reference, placement, significance } = finding
    Match { reference, name: names[reference], placement, significance }
  })
}
