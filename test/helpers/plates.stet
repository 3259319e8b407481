// Checks of searches for plates of 1,000 holes, at a known scale.

import pointmatch { Match, Point }
import ./drawn { plate }
import ./points { scaled, thrice, twice }
import ./searches { exactly_one, find }

pub data WrongMatches { view: Text, pair_counts: List<Size> }

pub fn refuse_oversize(number: Int) {
  holes = plate(number)
  seen = scaled(holes, 1.005)
  expect_none("plate {number} twice", find_at_size(holes, twice(seen)))
  expect_none("plate {number} twice in both sets", find_at_size(twice(holes), twice(seen)))
  expect_none("plate {number} three times", find_at_size(holes, thrice(seen)))
}

pub fn find_at_size(reference: [Point], observed: [Point]) -> List<Match> {
  find(reference, observed, exactly_one)
}

pub fn expect_none(view: Str, matches: [Match]) {
  if not matches.is_empty() { fail wrong(view, matches) }
}

// There has to be just one match.
pub fn expect_one(view: Str, matches: [Match], is_right: fn(Match) -> Bool) {
  if not (matches is [found] and is_right(found)) { fail wrong(view, matches) }
}

fn wrong(view: Str, matches: [Match]) -> WrongMatches {
  WrongMatches { view, pair_counts: matches.map(found => found.placement.pairs.size) }
}
