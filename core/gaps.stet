// Carries a growing placement across a wide gap, to a group of points on the other side.
//
// So far from its pairs, a transform may be off by more than the group's spacing, and then the
// nearest point is the wrong partner. But it's off by the same for the whole group. So every
// partner that a point could have votes for the turn and stretch that would make the pair fit. The
// votes that agree are a landing.

import random
import ./coincidence { coincidence_radius, side_slack, sites_of }
import ./placement { Pair, Placement, Scene, fewest_pairs }
import ./point_set { PointSet }
import ./reach { Reach, few_observed, few_references, holds, holds_either_set, is_anchored }
import ./refine { Growth, extend, is_better, is_settled, probes_in }
import ./transform { Circle, Point, Transform, distance }
import ./triangles { shape_of }

// A point is across a gap if it's this many times as far from a placement's middle as its pairs
// are, in the root mean square, and either set has at most so many points for each pair up to
// there.
const gap_radii = 6.0
const points_per_pair_before_gap = 2

// In large groups, only enough points vote to pass both of these.
const enough_voters = 16
const enough_votes = 20_000

// A lone pair is left to the nearest point.
const fewest_votes = 2

// A placement is cut into groups where this share of its width has no pairs. It's only a group if
// that width is this many times its radius.
const gap_share = 0.25
const width_per_radius = 6.0

// Whether any more pairs would mostly be across a gap, where the transform says little about them.
pub fn stands_apart(scene: Scene, placement: Placement) -> Bool {
  proved require is_anchored(scene, placement)

  near = near_side(Reach(scene, placement))
  transform = placement.transform
  if near.radius <= gap_radii * scene.tolerance or holds_either_set(near, scene, transform) {
    return false
  }

  most = points_per_pair_before_gap * placement.pairs.size
  few_observed(scene, near, most) is not none
    or few_references(scene, transform, near, most) is not none
}

// Whether the next circle takes in a point across a gap that could have a partner.
pub fn faces_gap(scene: Scene, growth: Growth) -> Bool {
  proved require is_anchored(scene, growth.best)

  Growth { best, circle } = growth
  reach = Reach(scene, best).at_worst()
  next = Circle { ..circle, radius: 2.0 * circle.radius }
  if holds(near_side(reach), next) or not stands_apart(scene, best) { return false }

  far = far_probes(scene, best, next)
  not scene.pair_up(far, best.transform, point => reach.at(point)).is_empty()
}

// Pairs the points across the gap in the way that fits best. Returns the pairs of the other ways
// that have `share` of its votes.
pub fn leap(scene: Scene, edit growth: Growth, share: F64) -> List<List<Pair>> {
  proved require is_settled(scene, growth.best, growth.best.transform.is_mirrored)

  claim is_settled(scene, growth.best, old growth.best.transform.is_mirrored)
  claim every other in result { scene.has_pairs(other) }

  // The next circle may cut a group in two, so this looks as far as the one after.
  ahead = Circle { ..growth.circle, radius: 4.0 * growth.circle.radius }
  reach = Reach(scene, growth.best).at_worst()
  Placement { transform, pairs } = growth.best
  far = far_probes(scene, growth.best, ahead)
  landings = find_landings(scene, transform, reach.center, far, share, point => reach.at(point))

  var best = copy growth.best, others = List<List<Pair>>()
  for landing in landings {
    invariant is_settled(scene, best, transform.is_mirrored)
    invariant every other in others { scene.has_pairs(other) }

    guess = scene.fit_to(landing + copy pairs, transform.is_mirrored) else continue
    landed = extend(scene, guess, probes_in(scene, guess, ahead, Reach(scene, guess))) else continue
    if landed.pairs.size >= pairs.size + fewest_pairs { others.push(landed.pairs) }
    if is_better(scene, landed, best) { best = landed }
  }

  others.retain(other => other != best.pairs)
  growth.best = best
  others
}

// The points outside this may be across a gap.
fn near_side(reach: Reach) -> Circle {
  Circle { center: reach.center, radius: gap_radii * reach.pair_radius() }
}

fn far_probes(scene: Scene, placement: Placement, circle: Circle) -> List<Size> {
  proved require is_anchored(scene, placement)

  claim scene.observed.has_ids(result)

  reach = Reach(scene, placement).at_worst()
  Circle { center, radius } = near_side(reach)
  probes_in(scene, placement, circle, reach)
    .filter(id => distance(scene.observed.points[id], center) > radius)
}

type Vote { pair: Pair, correction: Point }

// Returns the pairs of the best voted landing, and of each that has `share` of its votes. The
// transform is right at `center`, and may be off by its `reach` at each of the `probes`.
fn find_landings(
  scene: Scene,
  transform: Transform,
  center: Point,
  probes: [Size],
  share: F64,
  reach: fn(Point) -> F64,
) -> List<List<Pair>> {
  proved require scene.observed.has_ids(probes)

  claim every pairs in result { scene.has_pairs(pairs) }

  votes = cast_votes(scene, transform, center, probes, reach)
  corrections = PointSet(votes.map(vote => vote.correction))
  var ties = List.filled(votes.size, List<Pair>())
  for at, member in corrections.member_of {
    invariant ties.size == votes.size and every pairs in ties { scene.has_pairs(pairs) }

    ties[member].push(votes[at].pair)
  }

  // Each vote's pair with those that agree with it, and how many points cast them.
  var blocs = corrections.members().map(at => {
    length = distance(scene.observed.points[votes[at].pair.observed], center)
    radius = coincidence_radius(scene.tolerance) / length
    agreeing = corrections.within(votes[at].correction, radius).flat_map(member => ties[member])
    (agreeing, Set.of(agreeing.map(pair => pair.observed)).size)
  })

  prove every bloc in blocs { scene.has_pairs(bloc.0) }
  blocs.sort_by_int(bloc => -bloc.1)
  prove every bloc in blocs { scene.has_pairs(bloc.0) }
  most = blocs.first()?.1 else return []
  var landings = List<List<Pair>>(), used = Set<(Size, Size)>()
  for (agreeing, voters) in blocs {
    invariant every pairs in landings { scene.has_pairs(pairs) }

    if voters < fewest_votes or F64(voters) < share * F64(most) { break }
    if agreeing.any(pair => used.has((pair.reference, pair.observed))) { continue }

    used.extend(agreeing.map(pair => (pair.reference, pair.observed)))
    landings.push(agreeing)
  }

  landings
}

fn cast_votes(
  scene: Scene,
  transform: Transform,
  center: Point,
  probes: [Size],
  reach: fn(Point) -> F64,
) -> List<Vote> {
  proved require scene.observed.has_ids(probes)

  claim every vote in result { scene.has_pairs([vote.pair]) }

  // Repeats get no more say.
  var voters = sites_of(probes.map(id => scene.observed.points[id]), scene.tolerance).members()
  var rng = random.new(0)
  rng.shuffle(edit voters)

  inverse = transform.inverse()
  var votes = List<Vote>()
  for count, voter in voters {
    if count >= enough_voters and votes.size >= enough_votes { break }

    observed = probes[voter]
    point = scene.observed.points[observed]
    lengths = scene.scales.map(scales => {
      scales.inverse().stretch(distance(point, center), side_slack(scene.tolerance))
    })

    for reference in scene.reference.within(inverse.apply(point), reach(point) * inverse.scale()) {
      expected = transform.apply(scene.reference.points[reference])
      length = distance(expected, center) * inverse.scale()
      if lengths is some(range) and not (range.shortest <= length <= range.longest) { continue }

      pair = Pair { reference, observed, error: 0.0 }
      votes.push(Vote { pair, correction: shape_of(center, point, expected) })
    }
  }

  votes
}

// The groups that a placement's pairs fall into, and the groups within those, if there are any.
pub fn groups_of(scene: Scene, pairs: [Pair]) -> List<List<Pair>> {
  proved require scene.has_pairs(pairs)

  claim every group in result { scene.has_pairs(group) }

  var groups = List<List<Pair>>(), pieces: List<List<Pair>> = [pairs.list()]
  for _ in pairs {
    var smaller = List<List<Pair>>()
    for whole in pieces {
      width = 2.0 * radius_of(scene, whole)
      for piece in cut_at_gaps(scene, whole) {
        if width_per_radius * radius_of(scene, piece) < width { groups.push(piece) }
        smaller.push(piece)
      }
    }

    if smaller.is_empty() { break }
    pieces = smaller
  }

  groups
}

fn radius_of(scene: Scene, pairs: [Pair]) -> F64 {
  proved require scene.has_pairs(pairs)

  Circle.around(scene.observed_points(pairs)).radius
}

// Leaves out the whole, and any piece that's too small to grow from.
fn cut_at_gaps(scene: Scene, pairs: [Pair]) -> List<List<Pair>> {
  proved require scene.has_pairs(pairs)

  claim every piece in result { scene.has_pairs(piece) }

  points = scene.observed_points(pairs)
  center = Circle.around(points).center
  end = points.max_by(point => distance(point, center)) else return []
  gap = gap_share * (points.map(point => distance(point, end)).max() else 0.0)

  var pieces = List<List<Pair>>(), piece = List<Pair>(), previous = 0.0
  for pair in pairs.sorted_by(pair => distance(scene.observed.points[pair.observed], end)) {
    along = distance(scene.observed.points[pair.observed], end)
    if along - previous > gap { pieces.push(replace(edit piece, [])) }
    piece.push(pair)
    previous = along
  }

  pieces.push(piece)
  pieces.filter(part => fewest_pairs <= part.size < pairs.size)
}
