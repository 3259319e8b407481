// Thins a placement's pairs, so that those that coincide count as one. coincidence.stet has the
// terms. Which pair stays depends on what the answer is for, so there are three rules.
//
// 1. To weigh a placement, a pair is kept if it's apart from those kept before it, in both sets.
//    That's the rule that a caller is promised. `distinct_count` applies it to all of the pairs,
//    and `has_support` to as few as it needs.
// 2. To compare two placements' observed points, `first_per_site` keeps one pair at each site. The
//    sites are the same for every placement, where rule 1 would group the points differently for
//    each.
// 3. To estimate luck, `closest_of_repeats` keeps the pair with the least error. The estimate
//    charges for every repeat as another try, so it has to judge the try that did best.

import ./coincidence { coincidence_radius, side_slack, sites_of }
import ./placement { Pair, Placement, Scene }
import ./rules
import ./transform { Point, distance }

// A cell that's over two reaches wide can't fit inside the square of one reach around a point, so
// that square's corners touch every cell that it does. The extra half is a margin for rounding.
const reaches_per_cell = 2.5

// A pair's observed point, and where the transform puts its reference point.
type Ends { seen: Point, expected: Point }

fn Ends.new(pair: Pair, placement: Placement, reference: [Point], observed: [Point]) -> Ends {
  proved require pair.reference < reference.size, pair.observed < observed.size

  expected = placement.transform.apply(reference[pair.reference])
  Ends { seen: observed[pair.observed], expected }
}

fn Ends.are_apart_from(self, other: Ends, tolerance: F64) -> Bool {
  radius = coincidence_radius(tolerance)
  distance(@expected, other.expected) > radius and distance(@seen, other.seen) > radius
}

// How many distinct pairs a placement has. Placements are compared by this, or a spot that's
// crowded in both sets would outweigh the others.
pub fn distinct_count(
  placement: Placement,
  reference: [Point],
  observed: [Point],
  tolerance: F64,
) -> Size {
  proved require every pair in placement.pairs {
    pair.reference < reference.size and pair.observed < observed.size
  }

  // The claims about order call this, so it does without a k-d tree, which has a check that can
  // panic.
  claim never panics
  claim terminates

  // If either of a pair's points coincides with another's, their observed points are within
  // `reach`.
  reach = side_slack(tolerance)
  side = reaches_per_cell * reach
  var cells = Map<(u64, u64), List<Ends>>(), kept = List<Pair>()
  for pair in placement.pairs {
    ends = Ends(pair, placement, reference, observed)
    is_repeat = corners.any(corner => {
      cells.get(cell_of(ends.seen + corner * reach, side)) is some(others)
        and not others.all(other => ends.are_apart_from(other, tolerance))
    })

    if is_repeat { continue }
    cells.get_or_insert(cell_of(ends.seen, side), []).push(ends)
    kept.push(pair)
  }

  kept.size
}

const corners = [
  Point { x: -1.0, y: -1.0 },
  Point { x: -1.0, y: 1.0 },
  Point { x: 1.0, y: -1.0 },
  Point { x: 1.0, y: 1.0 },
]

// Adding 0 makes -0 the same as 0.
fn cell_of(point: Point, side: F64) -> (u64, u64) {
  (((point.x / side).floor() + 0.0).bits(), ((point.y / side).floor() + 0.0).bits())
}

// Whether a placement has `min_pairs` distinct pairs. This compares each with all that are kept,
// and not just those in nearby cells, so that it can be proved to miss no repeat.
pub fn has_support(scene: Scene, placement: Placement, min_pairs: Size) -> Bool {
  proved require rules.is_within_tolerance(
    placement, scene.reference.points, scene.observed.points, scene.tolerance,
  )

  claim if result {
    rules.is_supported(
      placement, scene.reference.points, scene.observed.points, scene.tolerance, min_pairs,
    )
  }

  var kept = List<Pair>()
  for pair in placement.pairs {
    invariant rules.are_distinct(
      kept, placement, scene.reference.points, scene.observed.points, scene.tolerance,
    )

    if kept.size >= min_pairs { break }
    if kept.all(other => are_apart(scene, placement, pair, other)) { kept.push(pair) }
  }

  kept.size >= min_pairs
}

fn are_apart(scene: Scene, placement: Placement, a: Pair, b: Pair) -> Bool {
  proved require scene.has_pairs([a, b])

  Ends(a, placement, scene.reference.points, scene.observed.points).are_apart_from(
    Ends(b, placement, scene.reference.points, scene.observed.points),
    scene.tolerance,
  )
}

pub fn first_per_site(pairs: [Pair], site_of: [Size]) -> List<Pair> {
  proved require every pair in pairs { pair.observed < site_of.size }

  claim every pair in result { pair.observed < site_of.size }
  claim result.is_empty() == pairs.is_empty()
  claim every pair in result {
    any given in pairs { identical(pair, given) }
  }

  var firsts = List<Pair>(), seen = Set<Size>()
  for pair in pairs {
    if seen.add(site_of[pair.observed]) { firsts.push(pair) }
  }

  firsts
}

// The placement as it would be with only the closest of any pairs that coincide, in either set.
pub fn closest_of_repeats(scene: Scene, placement: Placement, site_of: [Size]) -> Placement {
  proved require scene.has_pairs(placement.pairs), site_of.size == scene.observed.points.size

  claim scene.has_pairs(result.pairs) and result.pairs.is_empty() == placement.pairs.is_empty()

  closest = first_per_site(placement.pairs.sorted_by(pair => pair.error), site_of)
  expected = closest.map(pair => placement.transform.apply(scene.reference.points[pair.reference]))
  place_of = sites_of(expected, scene.tolerance).member_of
  var kept = List<Pair>(), seen = Set<Size>()
  for at, pair in closest {
    invariant kept.is_empty() == (at == 0) and seen.is_empty() == (at == 0)

    if seen.add(place_of[at]) { kept.push(pair) }
  }

  if kept.size == placement.pairs.size { return placement }

  // There's no fit if they all coincide.
  transform = placement.transform
  scene.fit_to(kept, transform.is_mirrored) else Placement { transform, pairs: kept }
}
