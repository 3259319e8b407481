// A set of points, with a k-d tree to find those near a place.

import sorted
import ./transform { Circle, Point }

// A point's id is its position in `points`. Of points that are too close together, only the first
// is a member, and searches find only members.
pub type PointSet {
  pub readonly points: List<Point>,
  pub readonly bounds: Circle,
  // For each point, the member that stands for it, which is itself if it's a member.
  pub readonly member_of: List<Size>,
  tree: List<Node>,
}
  claim @member_of.size == @points.size and @tree.size <= @points.size
  claim every member in @member_of { member < @points.size }
  claim has_ids_under(@tree, @points.size)

// The middle node of a tree splits the rest, which are trees again.
type Node { point: Point, id: Size, splits_x: Bool = true }

pub data Neighbor { id: Size, distance_squared: F64 }

// A point is a member unless it's within `separation` of an earlier member.
pub fn PointSet.new(points: [Point], separation: F64 = 0.0) -> PointSet {
  claim identical(result.points, points)

  var tree = List.filled_by(points.size, id => Node { point: points[id], id })
  build_tree(edit tree, points.size)

  var member_of: List<Size> = List.filled_by(points.size, id => id)
  for id, point in points {
    if member_of[id] != id { continue }
    for other in ids_within(tree, point, separation) {
      if other > id and member_of[other] == other { member_of[other] = id }
    }
  }

  tree.retain(node => member_of[node.id] == node.id)
  if tree.size < points.size { build_tree(edit tree, points.size) }
  PointSet { points, bounds: Circle.around(points), member_of, tree }
}

pub fn PointSet.member_count(self) -> Size { @tree.size }

// The members' ids, in an order that keeps nearby points together.
pub fn PointSet.members(self) -> List<Size> {
  claim @has_ids(result)

  @tree.map(node => node.id)
}

// The ids of up to `count` members, from all over the set.
pub fn PointSet.sample(self, count: SampleSize) -> List<Size> {
  claim @has_ids(result)

  evenly_spaced(@tree.size, count).map(at => @tree[at].id)
}

pub type SampleSize = Size where it <= 64

// Up to `count` positions that are spread over a list of this size.
pub fn evenly_spaced(size: Size, count: SampleSize) -> List<Size> {
  claim every at in result { at < size }

  taken = min(size, count)
  List.filled_by(taken, i => i * size / taken)
}

pub spec fn PointSet.has_ids(self, ids: [Size]) -> Bool {
  every id in ids { id < @points.size }
}

pub fn PointSet.within(self, center: Point, radius: F64) -> List<Size> {
  claim @has_ids(result)

  ids_within(@tree, center, radius)
}

// Like `within`, but stops and returns none once there are more than `most`.
pub fn PointSet.few_within(self, center: Point, radius: F64, most: Int) -> List<Size>? {
  claim if result is some(ids) { @has_ids(ids) }

  var ids = List<Size>(), limit = radius * radius
  visit(@tree, center, edit limit, (neighbor, edit bound) => {
    ids.push(neighbor.id)
    if ids.size > most { bound = -1.0 }
  })

  if ids.size > most { none } else { ids }
}

// The nearest member within `radius` whose id passes the test. Given a `separation`, it passes over
// any that's so close to an earlier member.
pub fn PointSet.nearest_where(
  self,
  center: Point,
  radius: F64,
  is_wanted: fn(Size) -> Bool,
  separation: F64? = none,
) -> Neighbor? {
  claim if result is some(found) { found.id < @points.size and is_wanted(found.id) }

  var best: Neighbor? = none, limit = radius * radius
  visit(@tree, center, edit limit, (neighbor, edit bound) => {
    if is_wanted(neighbor.id) and not (separation is some(gap) and @has_earlier(neighbor.id, gap)) {
      best = neighbor
      bound = neighbor.distance_squared
    }
  })

  best
}

// Whether an earlier member is within `radius` of this point.
fn PointSet.has_earlier(self, id: Size, radius: F64) -> Bool {
  require id < @points.size

  var is_found = false, limit = radius * radius
  visit(@tree, @points[id], edit limit, (neighbor, edit bound) => {
    if neighbor.id < id { (is_found, bound) = (true, -1.0) }
  })

  is_found
}

// The `count` nearest members, or all if there are fewer, with the nearest first.
pub fn PointSet.nearest(self, center: Point, count: Size) -> List<Neighbor> {
  require count > 0

  claim every neighbor in result { neighbor.id < @points.size }

  var found = List<Neighbor>(), limit = F64.infinity()
  visit(@tree, center, edit limit, (neighbor, edit bound) => {
    place = found.partition_point(other => other.distance_squared <= neighbor.distance_squared)
    found.insert(place, neighbor)
    found.truncate(count)
    if found.size == count { bound = found[count - 1].distance_squared }
  })

  found
}

spec fn has_ids_under(tree: [Node], limit: Int) -> Bool {
  every node in tree { node.id < limit }
}

// Makes a tree of the nodes. The prover can't follow `select_nth`, so the ids are checked after it.
fn build_tree(edit nodes: [Node], point_count: Size) {
  claim has_ids_under(nodes, point_count)

  arrange(edit nodes)
  if nodes.any(node => node.id >= point_count) { panic("arranging nodes only reorders them") }
}

// Splitting across the longer side keeps searches fast when the points are in a row.
fn arrange(edit tree: [Node]) {
  claim terminates

  if tree.size < 2 { return }
  var low = tree[0].point, high = tree[0].point
  for node in tree {
    low = low.min(node.point)
    high = high.max(node.point)
  }

  splits_x = high.x - low.x >= high.y - low.y
  middle = tree.size / 2
  sorted.select_nth(edit tree, middle, (a, b) => {
    if splits_x { a.point.x < b.point.x } else { a.point.y < b.point.y }
  })

  tree[middle].splits_x = splits_x

  // allow(deep-input): each level halves the nodes, so there are at most `max_height`.
  arrange(edit tree[..middle])
  arrange(edit tree[middle + 1..])
}

fn ids_within(tree: [Node], center: Point, radius: F64) -> List<Size> {
  claim every id in result {
    any node in tree { node.id == id }
  }

  var ids = List<Size>(), limit = radius * radius
  visit(tree, center, edit limit, (neighbor, edit _) => ids.push(neighbor.id))
  ids
}

// A node on the way down, and the range of its subtree that's on the far side from the center.
type Detour { node: Size = 0, low: Size = 0, high: Size = 0 }

// Each level halves the nodes, and no list has more than 2^48 items.
const max_height = 49

spec fn most_nodes_at(depth: Int) -> Int {
  claim result >= 0

  if depth <= 0 { 1 << 48 } else { most_nodes_at(depth - 1) / 2 }
}

proof fn has_no_nodes_at_max_height() { claim most_nodes_at(max_height) == 0 }

// Reports each node whose squared distance is at most `limit`, which `report` may lower.
fn visit(tree: [Node], center: Point, edit limit: F64, report: fn(Neighbor, edit F64)) {
  claim terminates

  var detours = [Detour {}; max_height], depth = 0, low = 0, high = tree.size
  while low < high or depth > 0 {
    invariant 0 <= low <= high <= tree.size and 0 <= depth <= max_height
    invariant high - low <= most_nodes_at(depth)
    invariant every level, detour in detours[..depth] {
      detour.node < tree.size
        and detour.low <= detour.high <= tree.size
        and detour.high - detour.low <= most_nodes_at(level + 1)
    }

    decreases (
      high - low + detours[..depth].sum(detour => 1 + detour.high - detour.low),
      high - low,
    )

    if low < high {
      proof has_no_nodes_at_max_height()
      middle = low + (high - low) / 2
      if tree[middle].offset_across(center) < 0.0 {
        detours[depth] = Detour { node: middle, low: middle + 1, high }
        high = middle
      } else {
        detours[depth] = Detour { node: middle, low, high: middle }
        low = middle + 1
      }

      depth += 1
    } else {
      depth -= 1
      detour = detours[depth]
      node = tree[detour.node]
      across = node.offset_across(center)
      if across * across > limit { continue }

      distance_squared = (center - node.point).length_squared()
      if distance_squared <= limit {
        report(Neighbor { id: node.id, distance_squared }, edit limit)
      }

      (low, high) = (detour.low, detour.high)
    }
  }
}

// How far a point is from the node's dividing line. It's negative on the side of the earlier nodes.
fn Node.offset_across(self, point: Point) -> F64 {
  if @splits_x { point.x - @point.x } else { point.y - @point.y }
}
