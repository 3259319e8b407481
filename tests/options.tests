// Each option takes effect, and at exactly the value that it's given.

import pointmatch { Index, Options, Point }
import random
import /test/helpers/points { at, jitter, ring, scatter }
import /test/helpers/searches { find }
import ./fixtures { only }

const usual = Options { tolerance: 0.5 }

test "more neighbors, in whichever set is crowded, find a pattern among the crowd" {
  var rng = random.new(1), usual_index = Index(), wide_index = Index(neighbors: 74)
  corners = [at(0.0, 0.0), at(90.0, 5.0), at(80.0, 70.0), at(4.0, 90.0), at(50.0, 40.0)]
  crowded = corners.list() + scatter(edit rng, 70, 90.0)
  _ = usual_index.add("crowded", crowded)
  _ = wide_index.add("crowded", crowded)

  fine = Options { tolerance: 0.01 }
  expect usual_index.find(corners, fine).is_empty()
  expect only(wide_index.find(corners, fine)).placement.pairs.size == 5
  expect find(corners, crowded, fine).is_empty()
  expect only(find(corners, crowded, Options { ..fine, neighbors: 74 })).placement.pairs.size == 5
}

type SmallPatience = Int where 1 <= it <= 5

test "a search gives up after exactly `patience` failures in a row" (
  is_decoy: [Bool; 8],
  patience: SmallPatience,
) {
  holes = [at(0.0, 0.0), at(40.0, 3.0), at(61.0, 27.0), at(13.0, 19.0)]
  var index = Index(), expected = List<Size>(), misses = 0
  for rank in 0..8 {
    // Each is more out of shape than the last, so it gets fewer votes.
    stretched = holes.map(hole => at(hole.x * (1.0 + 0.001 * F64(rank)), hole.y))
    if is_decoy[rank] {
      // One of these gets each triangle's vote, and then has too few points to match.
      for hole in stretched {
        _ = index.add("decoy", stretched.filter(other => other != hole))
      }

      misses += 1
    } else {
      number = index.add("whole", stretched)
      if misses < patience {
        expected.push(number)
        misses = 0
      }
    }
  }

  // With two neighbors a base has one triangle, so a whole pattern can't outvote a decoy.
  options = Options { ..usual, patience, neighbors: 2, min_significance: -F64.infinity() }
  expect index.find(holes, options).map(found => found.reference).sorted() == expected
}

// Twelve holes, and a noisy view of six of them with six specks of dirt. With fewer points left
// over, the allowance for leftovers would grow with the index too.
fn part_and_view() -> (List<Point>, List<Point>) {
  var rng = random.new(1)
  holes = scatter(edit rng, 12, 200.0)
  (holes, jitter(edit rng, holes[..6], 0.2) + scatter(edit rng, 6, 200.0))
}

test "a match is refused as soon as min_significance is over its own" {
  (holes, view) = part_and_view()
  min_significance = only(find(holes, view, usual)).significance
  expect find(holes, view, Options { ..usual, min_significance }).size == 1
  expect find(holes, view, Options { ..usual, min_significance: min_significance + 1e-9 })
    .is_empty()
}

test "allowing mirrors doubles the odds of luck, and so does doubling the index" {
  (holes, view) = part_and_view()
  doubled = only(find(holes, view, usual)).significance - F64(2).log10()
  either_way = Options { ..usual, allow_mirror: true }
  expect only(find(holes, view, either_way)).significance.is_near(doubled, 1e-9)

  var rng = random.new(2), index = Index()
  _ = index.add("part", holes)
  _ = index.add("another part", scatter(edit rng, holes.size, 200.0))
  expect only(index.find(view, usual)).significance.is_near(doubled, 1e-9)
}

test "an alternative needs exactly its share of the pairs" {
  // Turned by a sixth, the ring's six holes fit and the two keying holes don't.
  keyed = ring(6, 30.0) + [at(12.0, 5.0), at(-3.0, 19.0)]
  at_share = Options { tolerance: 0.1, alternative_share: 0.75 }
  expect only(find(keyed, keyed, at_share)).alternatives.size == 5
  expect not only(find(keyed, keyed, Options { ..at_share, alternative_share: 0.76 }))
    .is_ambiguous()
}
