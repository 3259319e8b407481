import /test/helpers/points { at }

// A small lattice gives many ties and repeats.
type Coordinate = Int where 0 <= it <= 7
type Spot { x: Coordinate, y: Coordinate }

fn Spot.point(self) -> Point { at(F64(@x), F64(@y)) }
fn squared_gap(a: Spot, b: Spot) -> Int { (a.x - b.x).pow(2) + (a.y - b.y).pow(2) }

fn plain_members(spots: [Spot], separation: Int) -> List<Size> {
  var members = List<Size>()
  for id, spot in spots {
    if members.all(other => squared_gap(spots[other], spot) > separation.pow(2)) {
      members.push(id)
    }
  }

  members
}

test "searches agree with a look at every point" (spots: List<Spot>, center: Spot, n: Coordinate) {
  separation = each(0, 1, 2)
  set = PointSet(spots.map(spot => spot.point()), F64(separation))
  members = plain_members(spots, separation)
  expect set.members().sorted() == members and set.member_count() == members.size

  for id, spot in spots {
    first = members.first_where(other => squared_gap(spots[other], spot) <= separation.pow(2))
    expect first == set.member_of[id]
  }

  close = members.filter(id => squared_gap(spots[id], center) <= n * n)
  expect set.within(center.point(), F64(n)).sorted() == close
  expect set.few_within(center.point(), F64(n), close.size).map(ids => ids.sorted()) == close
  expect set.few_within(center.point(), F64(n), close.size - 1) is none

  gaps = members.map(id => squared_gap(spots[id], center)).sorted()
  nearest = set.nearest(center.point(), n + 1)
  expect nearest.map(found => squared_gap(spots[found.id], center)) == gaps.first_items(n + 1)

  odd = set.nearest_where(center.point(), F64(n), id => id % 2 == 1)
  odd_gaps = close.filter(id => id % 2 == 1).map(id => squared_gap(spots[id], center))
  expect odd.map(found => squared_gap(spots[found.id], center)) == odd_gaps.min()
}
