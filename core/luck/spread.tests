import /test/helpers/points { at, ring }

test "rows and rings are told from wider bands" {
  expect spread_of([at(0.0, 0.1), at(5.0, 5.0), at(20.0, 19.9), at(31.0, 31.0)], 0.1)
    == Spread { width: 0.0 }

  arc = (ring(12, 50.0)[..5].list() + [at(0.0, -50.1)]).map(point => point + at(7.0, -3.0))
  thin = spread_of(arc, 0.1)
  Circle { center, radius } = thin.ring else panic("it isn't a ring")
  expect thin.width == 0.0 and distance(center, at(7.0, -3.0)) < 0.1 and (radius - 50.0).abs() < 0.1

  band = spread_of(ring(12, 50.0) + [at(0.0, -48.0)], 0.1)
  expect band.ring is none and 1.5 < band.width < 2.5
}
