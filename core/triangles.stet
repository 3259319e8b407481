// Triangles of nearby points, grouped by their longest side, which is called their base.
//
// A base joins a point to one of its nearest neighbors. Which points are its apexes depends only on
// where they are, so two sets that share a base agree on all the apexes that they both have,
// whatever else is missing or added.

import math { pi }
import ./coincidence { max_copies }
import ./point_set { PointSet }
import ./transform { Point, distance }

// A side counts as longest if it nearly is, so that rounding doesn't decide between equal sides.
const side_allowance = 1.02

// A point is taken for a copy if an earlier one is within this share of the way to its farthest
// neighbor.
const hair = 0.02

// This many distant points count for no more area than the others do.
const max_strays = 3

pub data Base { from: Size, to: Size }

pub spec fn Base.is_among(self, point_count: Int) -> Bool {
  @from < point_count and @to < point_count
}

pub fn Base.length(self, points: [Point]) -> F64 {
  proved require @is_among(points.size)

  distance(points[@from], points[@to])
}

pub type Triangles {
  pub readonly points: [Point],
  neighbors: List<List<Size>>,
  pub readonly bases: List<Base>,
  // A crowd adds points but hardly any area, so this is about what it would be if that were
  // scattered.
  pub readonly area_per_point: F64,
}
  claim @neighbors.size == @points.size
  claim every ids in @neighbors {
    every id in ids { id < @points.size }
  }
  claim every base in @bases { base.is_among(@points.size) }

pub fn Triangles.new(
  set: PointSet,
  neighbor_count: Size,
  may_have_copies: Bool = false,
) -> Triangles {
  claim result.points.size == set.points.size

  members = set.members()
  var neighbors = List.filled(set.points.size, List<Size>())
  count = min(neighbor_count, members.size)
  for id in members { neighbors[id] = neighbors_of(set, id, count) }
  if may_have_copies { reach_past_copies(set, edit neighbors) }

  var bases = List<Base>()
  for from in members {
    for to in neighbors[from] {
      if from < to or not neighbors[to].has(from) { bases.push(Base { from, to }) }
    }
  }

  area_per_point = mean_area(set.points, neighbors)
  Triangles { points: set.points, neighbors, bases, area_per_point }
}

fn neighbors_of(set: PointSet, id: Size, count: Size) -> List<Size> {
  proved require id < set.points.size, count <= set.points.size

  claim set.has_ids(result)

  set.nearest(set.points[id], count + 1).map(neighbor => neighbor.id).filter(other => other != id)
}

// Copies would crowd a point's real neighbors out, so it gets another neighbor for each. They keep
// their own triangles, since they may be distinct points at a match's scale.
fn reach_past_copies(set: PointSet, edit neighbors: [List<Size>]) {
  proved require neighbors.size == set.points.size, every ids in neighbors { set.has_ids(ids) }

  claim every ids in neighbors { set.has_ids(ids) }

  is_copy = List.filled_by(neighbors.size, id => seems_a_copy(set, id, neighbors[id]))
  for id, edit ids in neighbors {
    lost = ids.count(other => is_copy[other])
    if lost == 0 or is_copy[id] { continue }

    // There's room for the point's own copies, and for those of one that ties with the farthest.
    wider = neighbors_of(set, id, min(max_copies * (ids.size + 2), set.points.size))
    others = wider.filter(other => not is_copy[other] and not ids.has(other))
    ids.extend(others.first_items(lost))
  }
}

fn seems_a_copy(set: PointSet, id: Size, neighbors: [Size]) -> Bool {
  proved require id < set.points.size, set.has_ids(neighbors)

  farthest = neighbors.last() else return false
  gap = hair * distance(set.points[id], set.points[farthest])
  neighbors.any(other => other < id and distance(set.points[id], set.points[other]) <= gap)
}

fn mean_area(points: [Point], neighbors: [List<Size>]) -> F64 {
  proved require neighbors.size == points.size
  proved require every ids in neighbors {
    every id in ids { id < points.size }
  }

  var areas = List<F64>()
  for id, ids in neighbors {
    farthest = ids.last() else continue
    areas.push(pi * (points[id] - points[farthest]).length_squared() / F64(ids.size))
  }

  areas.sort_by(area => area)
  most = areas.last_items(max_strays + 1).first() else return 0.0
  areas.sum(area => min(area, most)) / F64(areas.size)
}

// The shapes of the triangles on a base. Noise may have made their other sides longer by `slack`.
pub fn Triangles.shapes(self, base: Base, slack: F64 = 0.0) -> List<Point> {
  proved require base.is_among(@points.size)

  (from, to) = (@points[base.from], @points[base.to])
  reach = distance(from, to) * side_allowance + slack

  var shapes = List<Point>()
  for id in @neighbors[base.from] {
    apex = @points[id]
    if id != base.to and distance(apex, from) <= reach and distance(apex, to) <= reach {
      shapes.push(shape_of(from, to, apex))
    }
  }

  shapes
}

// A triangle's shape is where its apex lands when its base is laid from (0, 0) to (1, 0). Unlike
// the ratios of its sides, that tells it from its mirror image, and stays precise when it's flat.
pub fn shape_of(from: Point, to: Point, apex: Point) -> Point {
  base = to - from
  Point { x: base.dot(apex - from), y: base.cross(apex - from) } / base.length_squared()
}
