// A board whose two groups of holes are far apart. test/boards.stet tries it at every turn.

import pointmatch { Match, Options }
import /test/helpers/drawn { photograph, two_groups }
import /test/helpers/points { at }
import /test/helpers/searches { exactly_one, find }
import ./fixtures { only }

const board = two_groups(1000.0)
const usual = Options { tolerance: 0.1 }

// Whether it pairs the first `count` holes with the observed points from `start` on, and no others.
fn pairs_in_order(found: Match, count: Size, start: Size = 0) -> Bool {
  pairs = found.placement.pairs
  pairs.size == count
    and pairs.all(pair => pair.reference < count and pair.observed == start + pair.reference)
}

test "a board's mirror image comes back whole" {
  observed = photograph(board.map(hole => at(hole.x, -hole.y)), 37)
  options = Options { ..each(usual, exactly_one), allow_mirror: true }
  found = only(find(board, observed, options))
  expect found.placement.transform.is_mirrored and not found.is_ambiguous()
  expect pairs_in_order(found, 40)
}

test "a board and most of another are two matches" {
  observed = photograph(board + board[..35].map(hole => hole + at(0.0, 300.0)), 37)
  matches = find(board, observed, each(usual, exactly_one))
  expect matches.map(found => found.coverage) == [1.0, 0.875]
  expect pairs_in_order(matches[0], 40) and pairs_in_order(matches[1], 35, start: 40)
  expect not matches.any(found => found.is_ambiguous())
}
