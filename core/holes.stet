// Counts a reference's holes, and how many of them a placement found.
//
// A point is a hole unless it coincides with an earlier hole, which depends on the placement's
// scale. Merging a large reference afresh would take far longer than a search, so the radii at
// which each point's answer is plain are worked out once, when the reference is added.

import ./placement { Pair }
import ./point_set { PointSet }

// All of its distances are squared.
pub type Holes {
  // How far each member is from the nearest earlier one. At any smaller radius, it's a hole.
  gaps: List<F64>,
  // Every member but the first, with the smallest gap first.
  followers: List<Follower>,
}
  claim every follower in @followers { follower.id < @gaps.size }

// At a radius of at least `from` and under `until`, this member is sure to be a copy: it coincides
// with an earlier one that's sure to be a hole.
type Follower { id: Size, from: F64, until: F64 }

pub spec fn Holes.are_for(self, set: PointSet) -> Bool { @gaps.size == set.points.size }

pub fn Holes.new(set: PointSet) -> Holes {
  claim result.are_for(set)

  var gaps = List.filled(set.points.size, F64.infinity())
  var nearest: List<Size> = List.filled(set.points.size, 0)
  ids = set.members().filter(id => id > 0)
  for id in ids {
    found = set.nearest_where(set.points[id], F64.infinity(), other => other < id)
      else panic("every point but the first has a nearest earlier one")
    (gaps[id], nearest[id]) = (found.distance_squared, found.id)
  }

  var followers = ids.map(id => {
    // A hole's third listing may be nearer to its second than to its first.
    near = Follower(set, gaps, id, nearest[id])
    next = Follower(set, gaps, id, nearest[nearest[id]])
    if next.until / next.from > near.until / near.from { next } else { near }
  })

  followers.sort_by(follower => gaps[follower.id])
  Holes { gaps, followers }
}

fn Follower.new(set: PointSet, gaps: [F64], id: Size, earlier: Size) -> Follower {
  proved require gaps.size == set.points.size, id < gaps.size, earlier < gaps.size

  from = (set.points[id] - set.points[earlier]).length_squared()
  Follower { id, from, until: gaps[earlier] }
}

// The share of the holes that have a point in one of the pairs, if points within `radius` coincide.
pub fn Holes.coverage(self, set: PointSet, pairs: [Pair], radius: F64) -> F64 {
  proved require @are_for(set), every pair in pairs { pair.reference < set.points.size }

  claim result >= 0.0

  limit = radius * radius
  crowded = @followers.partition_point(follower => @gaps[follower.id] <= limit)
  unsure = @followers[..crowded].filter(follower => not (follower.from <= limit < follower.until))
  others = @holes_among(set, unsure.map(follower => follower.id).sorted(), radius)
  found = Set.of(pairs.map(pair => @hole_of(set, pair.reference, radius, others)))
  F64(found.size) / F64(1 + @followers.size - crowded + others.size)
}

// Which of these members are holes, though each coincides with an earlier point, as along a chain.
// They have to be in order.
fn Holes.holes_among(self, set: PointSet, unsure: [Size], radius: F64) -> Set<Size> {
  proved require @are_for(set), set.has_ids(unsure)

  var holes = Set<Size>(), placed = Set<Size>()
  for id in unsure {
    if placed.has(id) { continue }
    hole = @hole_of(set, id, radius, holes)
    if hole == id { holes.add(id) }

    // Otherwise each point of a crowd would go through all the rest.
    placed.extend(set.within(set.points[hole], radius))
  }

  holes
}

// The first hole that a point coincides with, or else the point itself. `others` has the holes that
// their gaps don't show.
fn Holes.hole_of(self, set: PointSet, id: Size, radius: F64, others: Set<Size>) -> Size {
  proved require @are_for(set), id < set.points.size

  claim result < set.points.size

  holes = set.within(set.points[id], radius)
    .filter(near => near == 0 or @gaps[near] > radius * radius or others.has(near))
  holes.min() else id
}
