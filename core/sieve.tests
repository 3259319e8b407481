import random
import /test/helpers/points { at, jitter, scatter }

test "no place within reach of a point is ruled out" (seed: u16) {
  var rng = random.new(seed)
  reach = F64(10).pow(8.0 * rng.float() - 5.0)
  points = scatter(edit rng, 100, 1000.0)
  sieve = Sieve(points, reach)
  expect jitter(edit rng, points.repeat(5), reach).all(place => sieve.may_have(place))
}

test "nearly all other places are, even with an outlying point" {
  var rng = random.new(1)
  sieve = Sieve([at(1e9, 1e9)] + scatter(edit rng, 2000, 1000.0), 0.3)
  expect scatter(edit rng, 10_000, 1000.0).count(place => sieve.may_have(place)) < 200
}
