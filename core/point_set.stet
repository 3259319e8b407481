// A set of points, with a k-d tree to find those near a place.

import sorted
import ./transform { Point }

// A point's id is its position in `points`. Of points that are too close together, only the first
// is a member, and searches find only members.
pub type PointSet { pub readonly points: List<Point>, tree: List<Node> }

// The middle node of a tree splits the rest, which are trees again.
type Node { point: Point, id: Size, splits_x: Bool = true }

pub data Neighbor { id: Size, distance_squared: F64 }

// A point is a member unless it's within `separation` of an earlier member.
pub fn PointSet.new(points: [Point], separation: F64 = 0.0) -> PointSet {
  claim identical(result.points, points)

  var tree = List.filled_by(points.size, id => Node { point: points[id], id })
  arrange(edit tree)

  var is_member = List.filled(points.size, true)
  for id, point in points {
    if not is_member[id] { continue }
    for other in ids_within(tree, point, separation) {
      if other > id { is_member[other] = false }
    }
  }

  tree.retain(node => is_member[node.id])
  if tree.size < points.size { arrange(edit tree) }
  PointSet { points, tree }
}

pub fn PointSet.member_count(self) -> Size { @tree.size }

// The members' ids, in an order that keeps nearby points together.
pub fn PointSet.members(self) -> List<Size> { @tree.map(node => node.id) }

pub fn PointSet.within(self, center: Point, radius: F64) -> List<Size> {
  ids_within(@tree, center, radius)
}

// The nearest member within `radius` whose id passes the test.
pub fn PointSet.nearest_where(
  self,
  center: Point,
  radius: F64,
  is_wanted: fn(Size) -> Bool,
) -> Neighbor? {
  var best: Neighbor? = none, limit = radius * radius
  visit(@tree, center, edit limit, (neighbor, edit bound) => {
    if is_wanted(neighbor.id) {
      best = neighbor
      bound = neighbor.distance_squared
    }
  })

  best
}

// The `count` nearest members, or all if there are fewer, with the nearest first.
pub fn PointSet.nearest(self, center: Point, count: Size) -> List<Neighbor> {
  require count > 0

  var found = List<Neighbor>(), limit = F64.infinity()
  visit(@tree, center, edit limit, (neighbor, edit bound) => {
    place = found.partition_point(other => other.distance_squared <= neighbor.distance_squared)
    found.insert(place, neighbor)
    found.truncate(count)
    if found.size == count { bound = found[count - 1].distance_squared }
  })

  found
}

// Splitting across the longer side keeps searches fast when the points are in a row.
fn arrange(edit tree: [Node]) {
  if tree.size < 2 { return }
  var low = tree[0].point, high = tree[0].point
  for node in tree {
    low = low.min(node.point)
    high = high.max(node.point)
  }

  splits_x = high.x - low.x >= high.y - low.y
  middle = tree.size / 2
  sorted.select_nth(edit tree, middle, (a, b) => {
    if splits_x { a.point.x < b.point.x } else { a.point.y < b.point.y }
  })

  tree[middle].splits_x = splits_x
  arrange(edit tree[..middle])
  arrange(edit tree[middle + 1..])
}

fn ids_within(tree: [Node], center: Point, radius: F64) -> List<Size> {
  var ids = List<Size>(), limit = radius * radius
  visit(tree, center, edit limit, (neighbor, edit _) => ids.push(neighbor.id))
  ids
}

// Reports each node whose squared distance is at most `limit`, which `report` may lower.
fn visit(tree: [Node], center: Point, edit limit: F64, report: fn(Neighbor, edit F64)) {
  if tree.is_empty() { return }
  middle = tree.size / 2
  node = tree[middle]
  offset = center - node.point
  across = if node.splits_x { offset.x } else { offset.y }
  (before, after) = (tree[..middle], tree[middle + 1..])

  visit(if across < 0.0 { before } else { after }, center, edit limit, report)
  if across * across > limit { return }

  distance_squared = offset.length_squared()
  if distance_squared <= limit {
    report(Neighbor { id: node.id, distance_squared }, edit limit)
  }

  visit(if across < 0.0 { after } else { before }, center, edit limit, report)
}
