import random
import ./transform { Transform }
import /test/helpers/points { at, jitter, part, scatter }

expect shape_of(at(1.0, 1.0), at(1.0, 5.0), at(-1.0, 2.0)) == at(0.25, 0.5)

test "a triangle belongs to its longest side alone" {
  set = PointSet([at(0.0, 0.0), at(4.0, 0.0), at(1.0, 2.0)])
  triangles = Triangles(set, 12)
  expect triangles.bases.size == 3
  expect triangles.shapes(Base { from: 0, to: 1 }) == [at(0.25, 0.5)]
  expect triangles.bases.sum(base => triangles.shapes(base).size) == 1
}

test "each point has one base with each of its nearest neighbors" (seed: u16) {
  var rng = random.new(seed)
  points = scatter(edit rng, 20, 1.0)
  var expected = Set<(Int, Int)>()
  for id, point in points {
    by_distance = points.sorted_indexes((a, b) => distance(a, point) < distance(b, point))
    for other in by_distance[1..5] { expected.add((min(id, other), max(id, other))) }
  }

  set = PointSet(points)
  bases = Triangles(set, 4).bases
  expect bases.size == expected.size
  for (a, b) in expected {
    expect bases.has(Base { from: a, to: b }) or bases.has(Base { from: b, to: a })
  }
}

test "turning, scaling and moving a set leaves its shapes alone" (seed: u16) {
  var rng = random.new(seed)
  move = Transform(7.0, 6.0 * rng.float(), at(3.0, 9.0))
  set = PointSet(scatter(edit rng, 8, 1.0))
  moved = PointSet(set.points.map(point => move.apply(point)))
  (before, after) = (Triangles(set, 7), Triangles(moved, 7))
  for base in before.bases {
    expect before.shapes(base).size == after.shapes(base).size
    for i, shape in before.shapes(base) { expect distance(shape, after.shapes(base)[i]) < 1e-9 }
  }
}

test "a side that's nearly the longest is a base too, and noise widens that" {
  base = Base { from: 0, to: 1 }
  nearly = PointSet([at(0.0, 0.0), at(100.0, 0.0), at(101.0, 10.0)])
  shorter = PointSet([at(0.0, 0.0), at(100.0, 0.0), at(104.0, 10.0)])
  expect Triangles(nearly, 2).shapes(base).size == 1
  expect Triangles(shorter, 2).shapes(base).is_empty()
  expect Triangles(shorter, 2).shapes(base, slack: 3.0).size == 1
}

test "copies of each point take none of its bases away" (seed: u16) { expect_same_bases(seed) }
test "copies take no base away where the farthest neighbors nearly tie" { expect_same_bases(2578) }

fn expect_same_bases(seed: u16) {
  var rng = random.new(seed)
  points = part(edit rng, 30)
  (plain, tripled) = (PointSet(points), PointSet(points + jitter(edit rng, points.repeat(2), 0.01)))
  bases = Triangles(tripled, 12, may_have_copies: true).bases
  expect Triangles(plain, 12).bases.all(base => {
    bases.has(base) or bases.has(Base { from: base.to, to: base.from })
  })
}
